// Plans one round of sharing: which files go into shared layers, and which layers give them up.
import ./catalogs { LayerId, is_site }
import ./layer_files
import ./layers { Content, Layer }
import ./sharing { Policy, Saving }
import ./workspaces { Workspace }

// A layer in use, while a round is planned. Elsewhere it's known by its position among them.
data Holder {
  layer: Frozen<Layer>,
  sites: List<Size> = [],   // The sites that use it, once for each time that they do.
  groups: List<Size> = [],  // The groups that it has, with the one that saves most first.
  is_pinned: Bool,
  // Whether each of its sites could take another layer, and it may be split.
  has_room: Bool = true,
  may_be_lent: Bool = true,  // Whether it may serve as the shared layer, just as it is.
  is_split: Bool = false,
}

// Files that all of some layers add, with the same paths and bytes.
data Group { holders: List<Size>, files: List<(Text, Content)>, bytes: Int }

fn saving(holder_count: Int, bytes: Int) -> Int { (holder_count - 1) * bytes }

fn Group.saving(self) -> Int { saving(@holders.size, @bytes) }

// No layer is split twice in a round.
fn Group.without_split(self, holders: [Holder]) -> Group {
  Group { ..self, holders: @holders.filter(number => not holders[number].is_split) }
}

// What a shared layer is built around.
type Lead = anchor(Size) | group(Size)

// A shared layer, and the layers that would give up their copies of its files.
pub data Plan { shared: Frozen<Layer>, id: LayerId, bytes: Int, holders: List<LayerId> }

// One of the holders may be the shared layer already.
pub fn Plan.split_holders(self) -> List<LayerId> { @holders.filter(holder => holder != @id) }

pub fn splits_for(plans: [Plan]) -> List<(LayerId, Frozen<Layer>)> {
  plans.flat_map(plan => plan.holders.map(id => (id, copy plan.shared)))
}

// What there is to share as a round begins.
pub type Round {
  ids: Set<LayerId>,  // The holders' ids.
  holders: List<Holder>,
  groups: List<Group>,
  leads: List<Lead>,
  spare: Map<Text, Int>,  // How many more layers each site can take. Holders know it by position.
}

pub fn Round.of(workspace: Workspace, policy: Policy) -> Round {
  ids = catalogs.layers_in(workspace.stacks)
  var holders =
    ids.map(id => Holder { layer: workspace.layers[id], is_pinned: workspace.pinned.has(id) })
  var spare = Map<Text, Int>()
  for name, stack in workspace.stacks {
    if not is_site(name) { continue }
    for id in stack {
      holders[ids.position(id) else panic("a layer in a stack is in use")].sites.push(spare.size)
    }

    spare[name] = policy.max_depth - stack.size
  }

  groups = find_groups(holders)
  for number, group in groups {
    for holder in group.holders { holders[holder].groups.push(number) }
  }

  // The anchors with the most to offer go first.
  potential = holders.map(holder => holder.groups.sum(number => groups[number].saving()))
  anchors = List
    .filled_by(holders.size, number => number)
    .filter(number => potential[number] >= policy.min_saving)
    .sorted_by(number => -potential[number])

  // An anchor's proposal may fall short for lack of room. So each group is then tried by itself.
  leads = anchors.map(number => Lead.anchor(number))
    + List.filled_by(groups.size, number => Lead.group(number))

  Round { ids, holders, groups, leads, spare }
}

// With no anchor, no layer has enough to share.
pub fn Round.has_anchor(self) -> Bool { @leads.any(lead => lead is :anchor(_)) }

// Plans the shared layers that fit in the room that the sites have.
pub fn Round.plan_in_spare_room(self, min_saving: Saving) -> List<Plan> {
  var planner = Planner.new(self, @spare.map((_, spare) => Allowance { spare }), min_saving)
  for lead in @leads {
    candidate = planner.candidate(lead, self) else continue
    for site, added in candidate.added_depth { planner.allowances[site].spare -= added }
    planner.accept(candidate)
  }

  take planner.plans
}

// Where room is made, in the order in which that's tried. A layer that several sites use seldom
// pays for room in them all, and a plan to split it would keep them from better ones.
pub type Scope = own_layers | any_layers | where_free

// What the next try at making room has to keep to.
pub data RoomSearch {
  scope: Scope = :own_layers,
  tries_anchors: Bool = true,
  closed: Set<Text>,                           // The sites in which no room is to be made.
  refused: Set<(List<LayerId>, Int)> = Set(),  // The holders and bytes of plans that didn't pay.
}

// Plans one shared layer at most for each site within the limit, however deep that makes it.
pub fn Round.plan_with_new_room(self, min_saving: Saving, search: RoomSearch) -> List<Plan> {
  allowances = @spare.map((site, spare) => {
    Allowance { spare, may_make_room: spare >= 0 and not search.closed.has(site) }
  })

  var planner = Planner.new(self, allowances, min_saving)
  for edit holder in planner.holders {
    if search.scope == :own_layers and holder.sites.size > 1 { holder.has_room = false }

    // A site that makes room gives up its own layers, so it can't lend one whole in the same round.
    if holder.has_room and holder.sites.size == 1 { holder.may_be_lent = false }
  }

  for lead in @leads {
    if lead is :anchor(_) and not search.tries_anchors { continue }
    candidate = planner.candidate(lead, self) else continue
    if search.refused.has((candidate.ids, candidate.bytes)) { continue }
    for site, added in candidate.added_depth {
      if added > 0 { planner.allowances[site] = Allowance { spare: 0 } }
    }

    planner.accept(candidate)
  }

  take planner.plans
}

// How many more layers a site may take in a round.
data Allowance { spare: Int, may_make_room: Bool = false }

fn Allowance.covers(self, added: Int) -> Bool { @may_make_room or added <= @spare }

// The plans so far, and what they have left for the rest of the round.
data Planner {
  holders: List<Holder>,
  allowances: List<Allowance>,  // One for each site.
  min_saving: Saving,
  plans: List<Plan> = [],
}

fn Planner.new(round: Round, take allowances: List<Allowance>, min_saving: Saving) -> Planner {
  var holders = copy round.holders

  // A pinned layer would be kept beside its pieces, so splitting it would save nothing.
  for edit holder in holders {
    holder.has_room = not holder.is_pinned and holder.sites.all(site => allowances[site].covers(1))
  }

  Planner { holders, allowances, min_saving }
}

// A shared layer that would save enough, in sites whose allowances cover it.
data Candidate {
  shared: Frozen<Layer>,
  bytes: Int,
  holders: List<Size>,
  ids: List<LayerId>,           // Those holders' ids.
  added_depth: Map<Size, Int>,  // How much deeper it makes each of their sites.
}

fn Planner.candidate(self, lead: Lead, round: Round) -> Candidate? {
  proposal = match lead {
    :anchor(number) if @holders[number].is_split => return none
    :anchor(number) => propose(number, @holders, round.groups)
    :group(number) => round.groups[number].without_split(@holders)
  }

  if proposal.saving() < @min_saving { return none }

  shared = Frozen.of(
    Layer.holding(Map.of(proposal.files, ((path, content)) => (copy path, :file(content))))
  )
  (holders, added_depth) = @admit(proposal.holders, shared)
  if saving(holders.size, proposal.bytes) < @min_saving { return none }
  ids = holders.map(number => copy round.ids.key_at(number))
  Candidate { shared, bytes: proposal.bytes, holders, ids, added_depth }
}

// Returns those of the `proposed` holders whose sites all have room for the shared layer, and how
// much deeper that makes each of those sites. One site may use several of the holders.
fn Planner.admit(self, proposed: [Size], shared: Layer) -> (List<Size>, Map<Size, Int>) {
  var admitted = List<Size>(), added_depth = Map<Size, Int>()
  for number in proposed {
    holder = @holders[number]
    if not holder.may_be_lent or holder.layer.entries != shared.entries {
      if not holder.has_room { continue }
      for site in holder.sites { added_depth.increment(site) }
      if holder.sites.any(site => not @allowances[site].covers(added_depth[site])) {
        for site in holder.sites { added_depth[site] -= 1 }
        continue
      }
    }

    admitted.push(number)
  }

  (admitted, added_depth)
}

fn Planner.accept(edit self, take candidate: Candidate) {
  Candidate { shared, bytes, holders, ids, .. } = take candidate
  for number in holders { @holders[number].is_split = true }
  @plans.push(Plan { id: layer_files.id_of(shared), shared, bytes, holders: ids })
}

// Groups the files that several layers add by exactly which layers those are. The groups that would
// save most come first.
fn find_groups(holders: [Holder]) -> List<Group> {
  var holders_of = Map<(Str, Content), List<Size>>()
  for number, holder in holders {
    for path, entry in holder.layer.entries {
      if entry is :file(content) { holders_of.get_or_insert((path, content), []).push(number) }
    }
  }

  var groups = Map<List<Size>, Group>()
  for (path, content), numbers in holders_of {
    if numbers.size < 2 { continue }
    edit group =
      groups.get_or_insert_by(numbers, () => Group { holders: numbers, files: [], bytes: 0 })
    group.files.push((copy path, content))
    group.bytes += content.size
  }

  // Ties don't go by the order of a layer's entries, which changes once it's saved. So a second run
  // tries just what the first ended with.
  groups.values().sorted_by(group => {
    (-group.saving(), group.holders[0], group.files.map(file => copy file.0).min() else "")
  })
}

// Gathers the anchor's groups, leaving out each that no other layer can share, or that would cost
// more in holders than it adds in bytes. An anchor with no room can't be split, but others can
// share the whole of it. That's how a new site joins a shared layer that a deep site uses.
fn propose(anchor: Size, holders: [Holder], groups: [Group]) -> Group {
  is_whole = not holders[anchor].has_room
  var best = Group { holders: [], files: [], bytes: 0 }
  for number in holders[anchor].groups {
    group = groups[number]
    common = if best.files.is_empty() {
      group.holders.filter(other => {
        other == anchor or (holders[other].has_room and not holders[other].is_split)
      })
    } else {
      intersection(best.holders, group.holders)
    }

    if common.size < 2 and not is_whole { continue }

    // Empty files add nothing, but leaving them behind might take a layer just for them.
    if is_whole or saving(common.size, best.bytes + group.bytes) >= best.saving() {
      best.holders = common
      best.files.extend(group.files)
      best.bytes += group.bytes
    }
  }

  best
}

// Both lists are sorted.
fn intersection(few: [Size], many: [Size]) -> List<Size> {
  few.filter(number => many.get(many.partition_point(other => other < number)) == number)
}
