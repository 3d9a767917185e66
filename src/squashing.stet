// Chooses which layers to squash in a site that has grown too deep.
//
// Squashing a layer that others use too leaves them the original, so it takes up more space. A
// site's own layers are therefore squashed first, and shared ones only as far as they have to be.
// A follower is first put back on its release's layers, if that takes less space in the end.
import ./catalogs { LayerId, Stacks, is_site }
import ./rebasing { Trial }
import ./workspaces { Workspace, look_the_same, records_moves }

pub type Depth = Int where it >= 1, "must be at least 1"

// Brings each site down to `max_depth` layers at most, and returns how many were deeper than that.
// Restore points don't grow, and are left as they are.
pub fn squash_deep_sites(edit workspace: Workspace, max_depth: Depth) -> Int {
  claim look_the_same(old workspace, workspace)
  claim records_moves(old workspace, workspace)

  deep = workspace.stacks.filter((name, ids) => is_site(name) and ids.size > max_depth).keys()
  if deep.is_empty() { return 0 }
  start = copy workspace
  squash_sites(edit workspace, deep, max_depth)

  displaced = rebasing.displaced_layers(start)
  trial = Trial {
    followers: deep.filter(site => displaced.has(site)),
    max_depth,
    also_squashed: deep,
  }

  if rebasing.rebase_those_who_gain(trial, start, rival: workspace) is some(moved)
      and moved.bytes_in_use() < workspace.bytes_in_use() {
    workspace = moved
  }

  deep.size
}

// Brings each of these sites down to `max_depth` layers at most, by joining adjacent ones.
pub fn squash_sites(edit workspace: Workspace, sites: [Text], max_depth: Depth) {
  claim look_the_same(old workspace, workspace)
  claim records_moves(old workspace, workspace)

  usage = usage_of_layers(workspace)
  chosen = Set.of(sites)
  deep = workspace.stacks.filter((name, ids) => chosen.has(name) and ids.size > max_depth)
  pairs = count_pairs(deep)

  // The sites that squash each run, by the layers below it and its own.
  var squashers = Map<(List<LayerId>, List<LayerId>), List<Text>>()
  for site, ids in deep {
    var start = 0
    for run in plan_runs(single_runs(ids, usage, pairs), max_depth) {
      end = start + run.depth
      if run.depth > 1 {
        squashers.get_or_insert((copy ids[..start], copy ids[start..end]), []).push(site)
      }

      start = end
    }
  }

  // From the top down, so that the runs that are left keep their positions.
  for (below, run) in squashers.keys().sorted_by(((below, _)) => -below.size) {
    invariant look_the_same(old workspace, workspace) and records_moves(old workspace, workspace)

    workspace.squash_all(squashers[(below, run)], below, run)
  }
}

// Adjacent layers that will become one.
data Run {
  depth: Size = 1,
  users: Int,         // How many stacks would share the result.
  shared_bytes: Int,  // The size of its layers that other stacks keep.
  joiners: Int = 1,   // How many deep sites have its bottom layer on the same one as this site.
}

data Usage {
  users: Int,         // How many stacks have the layer.
  shared_bytes: Int,  // Its size, if more than one does.
}

fn usage_of_layers(workspace: Workspace) -> Map<LayerId, Usage> {
  Map.of(workspace.users().into_list(), ((id, users)) => {
    shared_bytes = if users > 1 { workspace.layers[id].file_bytes() } else { 0 }
    (id, Usage { users, shared_bytes })
  })
}

// How many of the deep sites have the second layer right on top of the first.
type Pairs = Map<(LayerId, LayerId), Int>

fn count_pairs(deep: Stacks) -> Pairs {
  var pairs = Pairs()
  for _, ids in deep {
    neighbors = List.filled_by(ids.size - 1, at => (ids[at], ids[at + 1]))
    for pair in Set.of(neighbors) { pairs.increment(pair) }
  }

  pairs
}

// Returns a run for each layer of a deep site.
fn single_runs(ids: [LayerId], usage: Map<LayerId, Usage>, pairs: Pairs) -> List<Run> {
  var runs = ids.map(id => {
    used = usage[id]
    Run { users: used.users, shared_bytes: used.shared_bytes }
  })

  for at in 1..ids.size { runs[at].joiners = pairs[(ids[at - 1], ids[at])] }
  runs
}

// The deep sites that have the same layers next to each other, as a template's do, will squash them
// to the same layer.
fn Run.joined(self, above: Run) -> Run {
  Run {
    ..self,
    depth: @depth + above.depth,
    users: min(min(@users, above.users), above.joiners),
    shared_bytes: @shared_bytes + above.shared_bytes,
  }
}

// The new space that this site is to blame for.
fn Run.cost(self) -> Int { @shared_bytes / @users }

// Takes a run for each layer, and joins them until there are few enough.
fn plan_runs(layers: [Run], max_depth: Depth) -> List<Run> {
  claim result.size <= max_depth

  var runs = layers.chunks_by(layer => layer.users == 1).flat_map(alike => {
    if alike[0].users == 1 { [Run { ..alike[0], depth: alike.size }] } else { copy alike }
  })

  while runs.size > max_depth {
    costs = List.filled_by(runs.size - 1, at => runs[at].joined(runs[at + 1]).cost())
    at = costs.find_min_by(cost => cost) else panic("there are at least two runs")
    above = runs.remove(at + 1)
    runs[at] = runs[at].joined(above)
  }

  runs
}
