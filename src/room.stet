// Chooses where it pays to make room for a shared layer in sites at the depth limit, and how.
//
// Their layers are split first, which takes them past the limit, and then others are joined. Unlike
// a squash, that has to spare the shared layer, which often lies between two of a site's own.
import ./catalogs { LayerId, is_site }
import ./layer_files
import ./layers { Layer }
import ./sharing { Plan, Policy }
import ./squashing { Depth }
import ./stacks
import ./trimming
import ./workspaces { Workspace, look_the_same, records_moves }

// Returns `start` with as much of the plans carried out as saves enough, after the copies that
// making room costs. Returns none if nothing does. No site may be split by two of the plans.
pub fn attempt(take plans: List<Plan>, start: Workspace, policy: Policy) -> Workspace? {
  claim if result is some(end) { look_the_same(start, end) and records_moves(start, end) }
  claim if result is some(end) { sharing.keeps_to(policy, start, end) }

  // Sites may bear the cost of a copy together, so when some drop out the rest are judged again.
  while not plans.is_empty() {
    end = carry_out(plans, start, policy.max_depth)
    losers = Outcome.of(start, end).losers(plans, policy.min_saving)
    if losers.is_empty() {
      return if start.bytes_in_use() - end.bytes_in_use() >= policy.min_saving { end } else { none }
    }

    // Even one holder may save its copy, if a join gives its sites a layer that's in use.
    for edit plan in plans { plan.holders.retain(id => not losers.has(id)) }
    plans.retain(plan => plan.split_holders().size * plan.bytes >= policy.min_saving)
  }

  none
}

fn carry_out(plans: [Plan], start: Workspace, max_depth: Depth) -> Workspace {
  claim look_the_same(start, result) and records_moves(start, result)
  claim sharing.keeps_within(max_depth, start, result)

  sites = start.stacks.filter((name, ids) => is_site(name) and ids.size <= max_depth).keys()
  var workspace = copy start
  workspace.share(sharing.splits_for(plans))
  spec split = workspace
  make(edit workspace, sites, gains_of(plans, start), max_depth)
  proof workspaces.moves_add_up(start, split, workspace)
  workspace
}

// The shared layer that each site needs room for.
type Gains = Map<Text, LayerId>

fn gains_of(plans: [Plan], start: Workspace) -> Gains {
  by_holder = Map.of_pairs(plans.flat_map(plan => plan.split_holders().map(id => (id, plan.id))))
  var by_site = Gains()
  for name, ids in start.stacks {
    for id in ids { by_site[name] = by_holder.get(id) else continue }
  }

  by_site
}

// A layer that has gone out of use, or with a `sign` of -1, one that has come into it.
data Freed { layer: Frozen<Layer>, bytes: Int, sign: Int }

// What carrying out some plans did to the layers in use.
data Outcome {
  users: Map<LayerId, Int>,  // How many each old layer had.
  freed: Map<LayerId, Freed>,
  causes: Map<LayerId, Set<LayerId>>,  // For each old layer, which of those its users had or have.
}

fn Outcome.of(start: Workspace, end: Workspace) -> Outcome {
  (before, after) = (start.users(), end.users())
  var freed = Map<LayerId, Freed>(), causes = Map<LayerId, Set<LayerId>>()
  for id, layer in end.layers {
    if before.has(id) == after.has(id) { continue }
    freed[id] = Freed {
      layer,
      bytes: layer.file_bytes(),
      sign: if before.has(id) { 1 } else { -1 },
    }
  }

  for name, ids in start.stacks {
    changed = (ids + end.stacks[name]).filter(id => freed.has(id))
    for id in ids { causes.get_or_insert(id, Set()).extend(changed) }
  }

  Outcome { users: before, freed, causes }
}

fn Outcome.caused_by(self, holders: [LayerId]) -> Set<LayerId> {
  Set.of(holders.flat_map(id => @causes[id].keys()))
}

// Returns what each party of holders has saved. A layer that several of them caused to come or go
// is divided among those.
fn Outcome.savings(self, parties: [List<LayerId>], ignored: Set<LayerId> = Set()) -> List<Int> {
  caused = parties.map(holders => @caused_by(holders).difference(ignored).keys())
  var counts = Map<LayerId, Int>()
  for ids in caused {
    for id in ids { counts.increment(id) }
  }

  caused.map(ids => ids.sum(id => @freed[id].sign * @freed[id].bytes / counts[id]))
}

// Making room may have given up the shared layer for copies again, and freed only hidden files.
fn Outcome.copies_removed(self, plan: Plan) -> Int {
  @caused_by(plan.split_holders()).keys().sum(id => {
    if @freed[id].layer.includes(plan.shared) { @freed[id].sign } else { 0 }
  })
}

// Returns the holders that cost more than they save or, if there are none, those of the plans that
// fall short.
fn Outcome.losers(self, plans: [Plan], min_saving: Int) -> Set<LayerId> {
  // The shared layer is needed however many holders there are, so none of them is charged for it.
  holders = plans.flat_map(plan => plan.split_holders())
  var losers = Set<LayerId>()
  for at, saved in @savings(holders.map(id => [id]), ignored: Set.of(plans.map(plan => plan.id))) {
    if saved < 0 { losers.add(holders[at]) }
  }

  if losers.is_empty() {
    for at, saved in @savings(plans.map(plan => plan.split_holders())) {
      plan = plans[at]
      if min(saved, @copies_removed(plan) * plan.bytes) < min_saving {
        losers.extend(plan.split_holders())
      }
    }
  }

  // A site's own layer may only be bearing the cost of one that many use, so those go first.
  most = losers.map(id => @users[id]).max() else return losers
  losers.filter(id => 2 * @users[id] > most)
}

// Brings each of these sites down to `max_depth` layers, with as few copies as it can find. A site
// gets a copy of the layer that it `gains` to itself only if nothing else will do.
fn make(edit workspace: Workspace, sites: [Text], gains: Gains, max_depth: Depth) {
  claim look_the_same(old workspace, workspace) and records_moves(old workspace, workspace)
  claim every site in sites { workspace.stacks[site].size <= max_depth }

  gather_own_layers(edit workspace, too_deep(workspace, sites, max_depth), gains)
  loop {
    deep = too_deep(workspace, sites, max_depth)
    if deep.is_empty() { return }
    spec before = workspace
    shorten(edit workspace, deep, gains)
    proof workspaces.moves_add_up(old workspace, before, workspace)
  }
}

fn too_deep(workspace: Workspace, sites: [Text], max_depth: Depth) -> List<Text> {
  sites.filter(site => workspace.stacks[site].size > max_depth)
}

// Replaces the layers that are a site's alone with one on top. That copies nothing, brings the rest
// next to each other, and lets the site's later changes be squashed with it.
fn gather_own_layers(edit workspace: Workspace, sites: [Text], gains: Gains) {
  claim look_the_same(old workspace, workspace) and records_moves(old workspace, workspace)

  users = count_users(workspace)
  lasting = workspace.lasting_layers()
  for site in sites {
    invariant look_the_same(old workspace, workspace) and records_moves(old workspace, workspace)

    // If a stack has a layer twice, the lower one shows nothing.
    ids = copy workspace.stacks[site]
    distinct = Set.of(ids.reversed()).keys().reversed()
    kept = distinct.filter(id => id == gains.get(site) or lasting.has(id) or users[id] > 1)
    if kept == ids or kept == ids[..ids.size - 1] { continue }

    // allow(slow-guard): a stack has only a few layers
    workspace.rebase(site, kept)
  }
}

// Sites with just the same layers are treated alike, so they count as one user.
fn count_users(workspace: Workspace) -> Map<LayerId, Int> {
  var users = Map<LayerId, Int>()
  for ids in Set.of(workspace.stacks.values()) {
    for id in Set.of(ids) { users.increment(id) }
  }

  users
}

type Pair = (LayerId, LayerId)  // A layer, and the one right on top of it.

fn pairs_in(ids: [LayerId]) -> List<Pair> {
  List.filled_by(ids.size - 1, at => (ids[at], ids[at + 1]))
}

type Step =
  | join(Pair)                // Squash these, as other sites may too.
  | keep_only(List<LayerId>)  // Replace the other layers with one on top.

// Leaves some of these sites with fewer layers. A site waits if it counted on others to bear the
// cost of a join, and they have a better step. Nobody deserts the cheapest of all.
fn shorten(edit workspace: Workspace, sites: [Text], gains: Gains) {
  claim look_the_same(old workspace, workspace) and records_moves(old workspace, workspace)

  usage = Usage.of(workspace, sites)
  steps = sites.map(site => usage.cheapest_step(workspace.stacks[site], gains.get(site)))
  var deserted = Set<Pair>()
  for number, site in sites {
    deserted.extend(pairs_in(workspace.stacks[site]).filter(pair => {
      usage.joins[pair].joiners > 1 and steps[number] != :join(pair)
    }))
  }

  // The sites that join each pair, by their layers up to it.
  var joining = Map<List<LayerId>, List<Text>>()
  for number, site in sites {
    invariant look_the_same(old workspace, workspace) and records_moves(old workspace, workspace)

    spec before = workspace
    match steps[number] {
      :join(pair) => if not deserted.has(pair) {
        at = pairs_in(workspace.stacks[site]).find(pair) else panic("the site has that pair")
        joining.get_or_insert(workspace.stacks[site][..at + 2], []).push(site)
      }
      // allow(slow-guard): a stack has only a few layers
      :keep_only(ids) => workspace.rebase(site, ids)
    }

    proof workspaces.moves_add_up(old workspace, before, workspace)
  }

  for ids, alike in joining {
    // allow(slow-guard): a stack has only a few layers
    workspace.squash_all(alike, ids[..ids.size - 2], ids[ids.size - 2..])
  }
}

// The layer that a pair would be squashed to.
data Join {
  joiners: Int,    // How many different deep stacks have the pair.
  new_bytes: Int,  // Its size, or 0 if it's in use already.
}

data Usage {
  users: Map<LayerId, Int>,
  lasting: Set<LayerId>,
  bytes: Map<LayerId, Int>,
  joins: Map<Pair, Join>,
}

fn Usage.of(workspace: Workspace, deep: [Text]) -> Usage {
  users = count_users(workspace)
  bytes = Map.of(users.keys(), id => (id, workspace.layers[id].file_bytes()))
  sizes = Set.of(bytes.values())
  var joins = Map<Pair, Join>()
  for ids in Set.of(deep.map(site => copy workspace.stacks[site])) {
    stack = ids.map(id => copy workspace.layers[id])
    for at, pair in pairs_in(ids) {
      if not joins.has(pair) {
        // It's slow to build the layer, so that's done only if one in use has just its size.
        size = bytes[pair.0] + bytes[pair.1] - hidden_bytes(stack[at], stack[at + 1])
        is_in_use = sizes.has(size) and users.has(id_of_join(stack, at))
        joins[pair] = Join { joiners: 0, new_bytes: if is_in_use { 0 } else { size } }
      }

      joins[pair].joiners += 1
    }
  }

  Usage { users, lasting: workspace.lasting_layers(), bytes, joins }
}

// The size of the files in `lower` that `upper` replaces or deletes.
fn hidden_bytes(lower: Frozen<Layer>, upper: Layer) -> Int {
  var bytes = 0, folders = Set<Text>()
  for path, entry in upper.entries {
    match lower.entries.get(path) {
      some(:file(content)) => bytes += content.size
      some(:folder | :opaque_folder) if entry != :folder => folders.add(path)
      else => {}
    }
  }

  bytes + stacks.shown_beneath([copy lower], folders).keys().sum(path => {
    if lower.entries[path] is :file(content) { content.size } else { 0 }
  })
}

fn id_of_join(stack: [Frozen<Layer>], at: Size) -> LayerId {
  layer_files.id_of(trimming.trim(stacks.flatten(stack[at..at + 2]), stack[..at]))
}

// Whether a step undoes the sharing, and the new space that one stack is to blame for.
type Cost = (Bool, F64)

// The cost of replacing `ids` with one layer.
fn Usage.cost(self, ids: [LayerId], join: Join, shared: LayerId?) -> Cost {
  freed = ids.filter(id => not @lasting.has(id) and @users[id] <= join.joiners)
  added = join.new_bytes - freed.sum(id => @bytes[id])
  is_undone = join.joiners == 1 and added > 0 and ids.any(id => id == shared)
  (is_undone, F64(added) / F64(join.joiners))
}

fn Usage.cost_alone(self, ids: [LayerId], shared: LayerId?) -> Cost {
  @cost(ids, Join { joiners: 1, new_bytes: ids.sum(id => @bytes[id]) }, shared)
}

fn Usage.cheapest_step(self, ids: [LayerId], shared: LayerId?) -> Step {
  // Ties go by the layers' ids, so that all sites agree.
  joins = pairs_in(ids).map(pair => (@cost([pair.0, pair.1], @joins[pair], shared), pair))
  (cost, best) = joins.min() else panic("a deep site has at least two layers")
  taken = ids.sorted_by(id => @cost_alone([id], shared))[..2]
  if cost <= @cost_alone(taken, shared) { return :join(best) }
  :keep_only(ids.filter(id => not taken.has(id)))
}
