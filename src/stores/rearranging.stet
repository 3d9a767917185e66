// Saves what maintenance works out in a workspace, and has it work around the damage that it meets.
part of stores

// Lets `work` rearrange the stacks, and writes the new layers that they end up with. Damage to a
// file's bytes only shows as they're copied. So if that blocks some stacks, `work` starts again and
// asks less of those, until none is blocked.
pub fn Store.rearrange<T: Owned>(edit self, work: fn(edit Workspace) -> T) -> (T, Damage) {
  claim before Store.adopt(_, _, _, ready) {
    every id in ready { is_vouched_for(id) }
  }

  claim if succeeds {
    last Store.adopt(_, workspace) returned blocked
      and blocked.is_empty()
      and is_adopted(old @catalog, @catalog, workspace, result.1.left_out)
  }

  var damage = @load_all(), fallbacks = Fallbacks {}, ready = Set<LayerId>()
  loop {
    invariant identical(@catalog, old @catalog)

    var workspace = Workspace.new(@catalog, @loaded, damage.left_out, fallbacks)
    outcome = work(edit workspace)

    // A site that gains nothing by its fallback is reported as left out.
    unchanged =
      fallbacks.names().filter(name => workspace.stacks.get(name) == @catalog.stacks.get(name))

    blocked = @adopt(workspace, damage.left_out, edit ready, edit damage.layers)
    if blocked.is_empty() {
      prove every name in unchanged { @catalog.stacks.get(name) == (old @catalog).stacks.get(name) }
      damage.left_out.add_all(unchanged)
      return (outcome, damage)
    }

    for name in blocked {
      has_bad_layer = @catalog.stacks[name].any(id => damage.layers.has(id))

      // It may have needed the damaged file only to make room, or to go back on its release.
      if has_bad_layer and not fallbacks.without_room.has(name) {
        fallbacks.without_room.add(name)
      } else if workspace.follows.has(name) {
        fallbacks.without_release.add(name)
      } else {
        damage.left_out.add(name)
      }
    }
  }
}

// Makes the workspace's stacks the catalog's. Each caller has to prove that every site and restore
// point will show what it does now. Returns those that damage blocks from having their new layers,
// and if there are any, leaves the catalog as it was. `ready` has the layers that have been written
// or checked, so that a later call needn't do that again.
fn Store.adopt(
  edit self,
  workspace: Workspace,
  left_out: Set<Text>,
  edit ready: Set<LayerId>,
  edit troubles: Troubles,
) -> Set<Text> {
  proved require looks_like(workspace, @catalog.stacks_except(left_out), @loaded)
  proved require moves_are_known(workspace, @catalog.stacks_except(left_out), @loaded)
  claim identical(@loaded, old @loaded)
  claim if succeeds and not result.is_empty() { identical(@catalog, old @catalog) }
  claim if succeeds and result.is_empty() {
    is_adopted(old @catalog, @catalog, workspace, left_out)
  }

  claim every id in ready { (old ready).has(id) or is_vouched_for(id) }

  // The new catalog names no layer that isn't on disk.
  claim if succeeds and result.is_empty() {
    every _, ids in workspace.stacks {
      every id in ids { is_in_use(old @catalog, id) or ready.has(id) }
    }
  }

  // Nor does a site trade its own good copy of a file for a damaged one.
  claim if succeeds and result.is_empty() {
    every name, ids in workspace.stacks {
      every path: Str {
        if shows_file(workspace.layers, ids, path)
            and decider(workspace.layers, ids, path) is some(id) {
          decider(old @loaded, (old @catalog).stacks.get(name) else [], path) == id or ready.has(id)
        }
      }
    }
  }

  claim before Store.save_layer(_, id, layer) { identical(layer, workspace.layers[id].value) }
  claim if succeeds { are_synced_in_time(@unsynced) }

  in_use = @catalog.layers_in_use()
  sources = @sources()
  var blocked = Set<Text>()
  gained = gained_layers(@catalog, workspace)
  for id, names in gained {
    invariant if blocked.is_empty() {
      every other, _ in gained { _rest.has(other) or ready.has(other) }
    }

    if ready.has(id) { continue }
    if @make_ready(id, workspace.layers[id], in_use.has(id), sources, edit troubles) {
      ready.add(id)
    } else {
      blocked.extend(names)
    }
  }

  if blocked.is_empty() { @catalog = @catalog.with_stacks(workspace.stacks) }
  blocked
}

// Whoever is left out keeps exactly the layers that they had, and the rest have the workspace's.
// Everyone follows what they did.
spec fn is_adopted(was: Catalog, now: Catalog, workspace: Workspace, left_out: Set<Text>) -> Bool {
  identical(now.follows, was.follows) and every name: Str {
    now.stacks.get(name)
      == if left_out.has(name) { was.stacks.get(name) } else { workspace.stacks.get(name) }
  }
}

// Returns the layers that a stack may now read a file from, and didn't before, with those stacks.
fn gained_layers(catalog: Catalog, workspace: Workspace) -> Map<LayerId, List<Text>> {
  claim every _, names in result { not names.is_empty() }
  claim every name, ids in workspace.stacks {
    every id in ids {
      result.has(id)
        or (catalog.stacks.get(name) is some(before)
          and before.has(id)
          and not workspace.relied_on.has((name, id)))
    }
  }

  var gained = Map<LayerId, List<Text>>()
  for name, ids in workspace.stacks {
    before = Set.of(catalog.stacks[name])
    for id in ids {
      if not before.has(id) or workspace.relied_on.has((name, id)) {
        gained.get_or_insert(id, []).push(name)
      }
    }
  }

  gained
}
