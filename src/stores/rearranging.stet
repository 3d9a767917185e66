// Saves what maintenance works out in a workspace, and has it work around the damage that it meets.
part of stores

// Lets `work` rearrange the stacks, and writes the new layers that they end up with. Damage to a
// file's bytes only shows as they're copied, so `work` starts again without the stacks that it hit.
// But a site may have been hit only in making room, or by its release's damage. So it's tried again
// without each of those, and counts as left out only if nothing can be done for it then.
pub fn Store.rearrange<T: Owned>(edit self, work: fn(edit Workspace) -> T) -> (T, Damage) {
  claim before Store.adopt(_, _, ready) {
    every id in ready { is_vouched_for(id) }
  }

  claim if succeeds {
    last Store.adopt(_, workspace) returned true
      and is_adopted(old @catalog, @catalog, workspace, result.1.left_out)
  }

  var damage = @load_all(), ready = Set<LayerId>(), detached = Set<Text>()
  var unsound = Set<Text>()
  loop {
    invariant identical(@catalog, old @catalog)

    var workspace = Workspace.new(@catalog, @loaded, damage.left_out, detached, unsound)
    outcome = work(edit workspace)
    retried = Set.of(detached.keys() + unsound.keys())
    stuck = retried.filter(name => workspace.stacks.get(name) == @catalog.stacks.get(name))
    if @adopt(workspace, edit ready, edit damage) {
      damage.left_out.add_all(stuck)
      return (outcome, damage)
    }

    hit = damage.left_out.filter(name => {
      workspace.stacks.has(name)
        and not unsound.has(name)
        and @catalog.stacks[name].any(id => damage.layers.has(id))
    })

    damage.left_out.remove_all(hit)
    unsound.add_all(hit)

    followers = damage.left_out.filter(name => workspace.follows.has(name))
    damage.left_out.remove_all(followers)
    detached.add_all(followers)
  }
}

// Makes the workspace's stacks the catalog's. Each caller has to prove that every site and restore
// point will show what it does now. If damage keeps some stacks from having their new layers, it
// leaves those out, and returns false with the catalog as it was. `ready` has the layers that have
// been written or checked, so that a later call needn't do that again.
fn Store.adopt(
  edit self,
  workspace: Workspace,
  edit ready: Set<LayerId>,
  edit damage: Damage,
) -> Bool {
  proved require looks_like(workspace, @catalog.stacks_except(damage.left_out), @loaded)
  proved require moves_are_known(workspace, @catalog.stacks_except(damage.left_out), @loaded)
  claim identical(@loaded, old @loaded)
  claim if succeeds and not result { identical(@catalog, old @catalog) }
  claim if succeeds and result {
    identical(damage.left_out, old damage.left_out)
      and is_adopted(old @catalog, @catalog, workspace, damage.left_out)
  }

  claim every id in ready { (old ready).has(id) or is_vouched_for(id) }

  // The new catalog names no layer that isn't on disk.
  claim if succeeds and result {
    every _, ids in workspace.stacks {
      every id in ids { is_in_use(old @catalog, id) or ready.has(id) }
    }
  }

  // Nor does a site trade its own good copy of a file for a damaged one.
  claim if succeeds and result {
    every name, ids in workspace.stacks {
      every path: Str {
        if shows_file(workspace.layers, ids, path)
            and decider(workspace.layers, ids, path) is some(id) {
          decider(old @loaded, (old @catalog).stacks.get(name) else [], path) == id or ready.has(id)
        }
      }
    }
  }

  claim before Store.save_layer(_, id, layer) { identical(layer, workspace.layers[id].value) }
  claim if succeeds { are_synced_in_time(@unsynced) }

  in_use = @catalog.layers_in_use()
  sources = @sources()
  var is_complete = true
  for id, names in gained_layers(@catalog, workspace) {
    if ready.has(id) { continue }
    if @make_ready(id, workspace.layers[id], in_use.has(id), sources, edit damage.layers) {
      ready.add(id)
    } else {
      damage.left_out.extend(names)
      is_complete = false
    }
  }

  if not is_complete { return false }
  @catalog = @catalog.with_stacks(workspace.stacks)
  true
}

// Whoever is left out keeps exactly the layers that they had, and the rest have the workspace's.
// Everyone follows what they did.
spec fn is_adopted(was: Catalog, now: Catalog, workspace: Workspace, left_out: Set<Text>) -> Bool {
  identical(now.follows, was.follows) and every name: Str {
    now.stacks.get(name)
      == if left_out.has(name) { was.stacks.get(name) } else { workspace.stacks.get(name) }
  }
}

// Returns the layers that a stack may now read a file from, and didn't before, with those stacks.
fn gained_layers(catalog: Catalog, workspace: Workspace) -> Map<LayerId, List<Text>> {
  claim every name, ids in workspace.stacks {
    every id in ids {
      result.has(id)
        or (catalog.stacks.get(name) is some(before)
          and before.has(id)
          and not workspace.relied_on.has((name, id)))
    }
  }

  var gained = Map<LayerId, List<Text>>()
  for name, ids in workspace.stacks {
    before = Set.of(catalog.stacks[name])
    for id in ids {
      if not before.has(id) or workspace.relied_on.has((name, id)) {
        gained.get_or_insert(id, []).push(name)
      }
    }
  }

  gained
}
