// Chooses how to make room for a shared layer in sites that were at the depth limit.
//
// Their layers are split first, which takes them past the limit, and then others are joined. Unlike
// a squash, that has to spare the shared layer, which often lies between two of a site's own.
import ./catalogs { LayerId }
import ./squashing { Depth }
import ./workspaces { Workspace, look_the_same, records_moves }

// Brings each of these sites down to `max_depth` layers, with as few copies as it can find. A site
// gets a copy of a `shared` layer to itself only if nothing else will do.
pub fn make(edit workspace: Workspace, sites: [Text], shared: Set<LayerId>, max_depth: Depth) {
  claim look_the_same(old workspace, workspace) and records_moves(old workspace, workspace)
  claim every site in sites { workspace.stacks[site].size <= max_depth }

  gather_own_layers(edit workspace, too_deep(workspace, sites, max_depth), shared)
  loop {
    invariant look_the_same(old workspace, workspace) and records_moves(old workspace, workspace)

    deep = too_deep(workspace, sites, max_depth)
    if deep.is_empty() { return }
    spec before = workspace
    shorten(edit workspace, deep, shared)
    proof workspaces.moves_add_up(old workspace, before, workspace)
  }
}

fn too_deep(workspace: Workspace, sites: [Text], max_depth: Depth) -> List<Text> {
  sites.filter(site => workspace.stacks[site].size > max_depth)
}

// Replaces the layers that are a site's alone with one on top. That copies nothing, brings the rest
// next to each other, and lets the site's later changes be squashed with it.
fn gather_own_layers(edit workspace: Workspace, sites: [Text], shared: Set<LayerId>) {
  claim look_the_same(old workspace, workspace) and records_moves(old workspace, workspace)

  usage = Usage.of(workspace, sites, shared)
  for site in sites {
    invariant look_the_same(old workspace, workspace) and records_moves(old workspace, workspace)

    // If a stack has a layer twice, the lower one shows nothing.
    kept = Set.of(workspace.stacks[site].reversed()).keys().filter(id => usage.is_kept(id, 1))

    // allow(slow-guard): a stack has only a few layers
    workspace.rebase(site, kept.reversed())
  }
}

// Leaves each of these sites with fewer layers.
fn shorten(edit workspace: Workspace, sites: [Text], shared: Set<LayerId>) {
  claim look_the_same(old workspace, workspace) and records_moves(old workspace, workspace)

  usage = Usage.of(workspace, sites, shared)
  for site in sites {
    invariant look_the_same(old workspace, workspace) and records_moves(old workspace, workspace)

    match usage.cheapest_step(workspace.stacks[site]) {
      :join(at) => workspace.squash(site, at, at + 2)
      // allow(slow-guard): a stack has only a few layers
      :keep_only(ids) => workspace.rebase(site, ids)
    }
  }
}

type Step =
  | join(Size)                // Squash the layer at this position with the one above it.
  | keep_only(List<LayerId>)  // Replace the other layers with one on top.

// Sites with just the same layers are treated alike, so they count as one stack here.
data Usage {
  users: Map<LayerId, Int>,             // How many stacks have each layer.
  pairs: Map<(LayerId, LayerId), Int>,  // How many deep ones have the second right on the first.
  bytes: Map<LayerId, Int>,             // The size of the deep ones' layers.
  lasting: Set<LayerId>,
  shared: Set<LayerId>,
}

fn Usage.of(workspace: Workspace, deep: [Text], shared: Set<LayerId>) -> Usage {
  var users = Map<LayerId, Int>(), pairs = Map<(LayerId, LayerId), Int>()
  for ids in Set.of(workspace.stacks.values()) {
    for id in Set.of(ids) { users.increment(id) }
  }

  var bytes = Map<LayerId, Int>()
  for ids in Set.of(deep.map(site => copy workspace.stacks[site])) {
    for at, id in ids {
      if at > 0 { pairs.increment((ids[at - 1], id)) }
      if not bytes.has(id) { bytes[id] = workspace.layers[id].file_bytes() }
    }
  }

  Usage { users, pairs, bytes, lasting: workspace.lasting_layers(), shared }
}

// Whether the layer stays in use if this many stacks give it up.
fn Usage.is_kept(self, id: LayerId, leavers: Int) -> Bool {
  @lasting.has(id) or @users[id] > leavers
}

// Whether a step undoes the sharing, and the new space that one stack is to blame for.
type Cost = (Bool, Int)

// The cost of replacing `ids` with one layer, if this many stacks do so together.
fn Usage.cost(self, ids: [LayerId], joiners: Int) -> Cost {
  copied = ids.filter(id => @is_kept(id, joiners))
  (joiners == 1 and copied.any(id => @shared.has(id)), copied.sum(id => @bytes[id]) / joiners)
}

// Other stacks may share the result of a join. Failing that, a site can make any two layers its
// own.
fn Usage.cheapest_step(self, ids: [LayerId]) -> Step {
  costs = List.filled_by(ids.size - 1, at => @cost(ids[at..at + 2], @pairs[(ids[at], ids[at + 1])]))
  at = costs.find_min_by(cost => cost) else panic("a deep site has at least two layers")
  taken = ids.sorted_by(id => @cost([id], 1))[..2]
  if costs[at] <= @cost(taken, 1) {
    :join(at)
  } else {
    :keep_only(ids.filter(id => not taken.has(id)))
  }
}
