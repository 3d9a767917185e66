// Plans one round of sharing: which files go into shared layers, and which layers give them up.
import ./catalogs { LayerId, is_site }
import ./layer_files
import ./layers { Content, Layer }
import ./sharing { Policy, Saving }
import ./workspaces { Workspace }

// A layer in use, while a round is planned. Elsewhere it's known by its position among them.
data Holder {
  layer: Frozen<Layer>,
  sites: List<Size> = [],   // The sites that use it, once for each time that they do.
  groups: List<Size> = [],  // The groups that it has, with the one that saves most first.
  is_pinned: Bool,
  // Whether each of its sites could take another layer, and it may be split.
  has_room: Bool = true,
  is_split: Bool = false,
}

// Files that all of some layers add, with the same paths and bytes.
data Group { holders: List<Size>, files: List<(Text, Content)>, bytes: Int }

fn saving(holder_count: Int, bytes: Int) -> Int { (holder_count - 1) * bytes }

fn Group.saving(self) -> Int { saving(@holders.size, @bytes) }

// No layer is split twice in a round.
fn Group.without_split(self, holders: [Holder]) -> Group {
  Group { ..self, holders: @holders.filter(number => not holders[number].is_split) }
}

// What a shared layer is built around.
pub type Lead = anchor(Size) | group(Size)

// A shared layer, and the layers that would give up their copies of its files.
pub data Plan { shared: Frozen<Layer>, id: LayerId, bytes: Int, holders: List<LayerId> }

// One of the holders may be the shared layer already.
pub fn Plan.split_holders(self) -> List<LayerId> { @holders.filter(holder => holder != @id) }

pub fn splits_for(plans: [Plan]) -> List<(LayerId, Frozen<Layer>)> {
  plans.flat_map(plan => plan.holders.map(id => (id, copy plan.shared)))
}

// What there is to share as a round begins.
pub data Round {
  ids: Set<LayerId>,  // The holders' ids.
  holders: List<Holder>,
  groups: List<Group>,
  leads: List<Lead>,
  spare: Map<Text, Int>,  // How many more layers each site can take. Holders know it by position.
  closed: Set<Text>,  // The sites in which no room is to be made.
  refused: Set<(List<LayerId>, Int)> = Set(),  // The holders and bytes of plans that didn't pay.
}

pub fn Round.of(workspace: Workspace, policy: Policy) -> Round {
  ids = catalogs.layers_in(workspace.stacks)
  var holders =
    ids.map(id => Holder { layer: workspace.layers[id], is_pinned: workspace.pinned.has(id) })
  var spare = Map<Text, Int>()
  for name, stack in workspace.stacks {
    if not is_site(name) { continue }
    for id in stack {
      holders[ids.position(id) else panic("a layer in a stack is in use")].sites.push(spare.size)
    }

    spare[name] = policy.max_depth - stack.size
  }

  groups = find_groups(holders)
  for number, group in groups {
    for holder in group.holders { holders[holder].groups.push(number) }
  }

  // The anchors with the most to offer go first.
  potential = holders.map(holder => holder.groups.sum(number => groups[number].saving()))
  anchors = List
    .filled_by(holders.size, number => number)
    .filter(number => potential[number] >= policy.min_saving)
    .sorted_by(number => -potential[number])

  // An anchor's proposal may fall short for lack of room. So each group is then tried by itself.
  leads = anchors.map(number => Lead.anchor(number))
    + List.filled_by(groups.size, number => Lead.group(number))

  Round { ids, holders, groups, leads, spare, closed: workspace.without_room }
}

// Where room is made, in the order in which that's tried. A layer that several sites use seldom
// pays for room in them all, and a plan to split it would keep them from better ones.
pub type Scope = own_layers | any_layers | where_free

// With a `scope`, each site within the limit may take one shared layer, however deep that makes it.
pub fn Round.plan(self, min_saving: Saving, scope: Scope? = none) -> List<Plan> {
  makes_room = scope is not none
  var holders = copy @holders, plans = List<Plan>()
  var spare = @spare.map((site, layers) => {
    is_unlimited = makes_room and layers >= 0 and not @closed.has(site)
    if is_unlimited { Int.max_value() } else { layers }
  })

  // A pinned layer would be kept beside its pieces, so splitting it would save nothing.
  for edit holder in holders {
    holder.has_room = not holder.is_pinned
      and (scope != :own_layers or holder.sites.size <= 1)
      and holder.sites.all(site => spare[site] > 0)
  }

  for lead in @leads {
    proposal = match lead {
      :anchor(number) if holders[number].is_split => continue
      :anchor(number) => propose(number, holders, @groups)
      :group(number) => @groups[number].without_split(holders)
    }

    if proposal.saving() < min_saving { continue }

    shared = Frozen.of(
      Layer.holding(Map.of(proposal.files, ((path, content)) => (copy path, :file(content))))
    )
    (admitted, added_depth) = admit(proposal.holders, shared, holders, spare, makes_room)
    ids = admitted.map(number => copy @ids.key_at(number))
    if saving(ids.size, proposal.bytes) < min_saving or @refused.has((ids, proposal.bytes)) {
      continue
    }

    for site, added in added_depth {
      spare[site] = if makes_room and added > 0 { 0 } else { spare[site] - added }
    }

    for number in admitted { holders[number].is_split = true }
    plans.push(Plan { shared, id: layer_files.id_of(shared), bytes: proposal.bytes, holders: ids })
  }

  plans
}

// Groups the files that several layers add by exactly which layers those are. The groups that would
// save most come first.
fn find_groups(holders: [Holder]) -> List<Group> {
  var holders_of = Map<(Str, Content), List<Size>>()
  for number, holder in holders {
    for path, entry in holder.layer.entries {
      if entry is :file(content) { holders_of.get_or_insert((path, content), []).push(number) }
    }
  }

  var groups = Map<List<Size>, Group>()
  for (path, content), numbers in holders_of {
    if numbers.size < 2 { continue }
    edit group =
      groups.get_or_insert_by(numbers, () => Group { holders: numbers, files: [], bytes: 0 })
    group.files.push((copy path, content))
    group.bytes += content.size
  }

  // Ties don't go by the order of a layer's entries, which changes once it's saved. So a second run
  // tries just what the first ended with.
  groups.values().sorted_by(group => {
    (-group.saving(), group.holders[0], group.files.map(file => copy file.0).min() else "")
  })
}

// Gathers the anchor's groups, leaving out each that no other layer can share, or that would cost
// more in holders than it adds in bytes. An anchor with no room can't be split, but others can
// share the whole of it. That's how a new site joins a shared layer that a deep site uses.
fn propose(anchor: Size, holders: [Holder], groups: [Group]) -> Group {
  is_whole = not holders[anchor].has_room
  var best = Group { holders: [], files: [], bytes: 0 }
  for number in holders[anchor].groups {
    group = groups[number]
    common = if best.files.is_empty() {
      group.holders.filter(other => {
        other == anchor or (holders[other].has_room and not holders[other].is_split)
      })
    } else {
      intersection(best.holders, group.holders)
    }

    if common.size < 2 and not is_whole { continue }

    // Empty files add nothing, but leaving them behind might take a layer just for them.
    if is_whole or saving(common.size, best.bytes + group.bytes) >= best.saving() {
      best.holders = common
      best.files.extend(group.files)
      best.bytes += group.bytes
    }
  }

  best
}

// Both lists are sorted.
fn intersection(few: [Size], many: [Size]) -> List<Size> {
  few.filter(number => many.get(many.partition_point(other => other < number)) == number)
}

// Returns the candidates whose sites all have room for the shared layer, and how much deeper that
// makes each of those sites. One site may use several of the candidates.
fn admit(
  candidates: [Size],
  shared: Layer,
  holders: [Holder],
  spare: [Int],
  makes_room: Bool,
) -> (List<Size>, Map<Size, Int>) {
  var admitted = List<Size>(), added_depth = Map<Size, Int>()
  for number in candidates {
    holder = holders[number]

    // A site that makes room gives up its own layers, so it can't lend one whole in the same round.
    is_lent = makes_room and holder.has_room and holder.sites.size == 1
    if is_lent or holder.layer.entries != shared.entries {
      if not holder.has_room { continue }
      for site in holder.sites { added_depth.increment(site) }
      if holder.sites.any(site => added_depth[site] > spare[site]) {
        for site in holder.sites { added_depth[site] -= 1 }
        continue
      }
    }

    admitted.push(number)
  }

  (admitted, added_depth)
}
