// Loads layers' indexes into memory, as a command comes to need them.
part of stores

pub fn Store.layer(edit self, id: LayerId) -> Frozen<Layer> {
  claim identical(@catalog, old @catalog) and keeps_layers(old @loaded, @loaded)
  claim if succeeds { @loaded.has(id) and identical(result, @loaded[id]) }

  if @loaded.get(id) is some(layer) { return layer }
  found = layer_files.read_index(@open_layer(id), id) else fail StoreError.damaged_layer(id)
  @offsets[id] = take found.offsets
  @loaded[id] = Frozen.of(take found.layer)
  @loaded[id]
}

fn Store.load(edit self, ids: [LayerId]) {
  claim identical(@catalog, old @catalog)
  claim if succeeds { has_all(@loaded, ids) }

  for id in ids { _ = @layer(id) }
}

// Returns whether all the indexes could be loaded, and notes what's wrong with those that couldn't.
pub fn Store.try_to_load(edit self, ids: [LayerId], edit troubles: Troubles) -> Bool {
  claim identical(@catalog, old @catalog) and keeps_layers(old @loaded, @loaded)

  for id in ids {
    if troubles.has(id) { continue }
    _ = @layer(id) catch e {
      troubles[id] = match e {
        StoreError(_) => :damaged
        io.Error(failure) => :unreadable(failure)
      }
    }
  }

  ids.all(id => @loaded.has(id))
}

// Returns the layers of a site or a restore point.
pub fn Store.stack(edit self, name: Str) -> Stack {
  claim identical(@catalog, old @catalog)
  claim if succeeds {
    every path: Str {
      stack_answer(result, path) == answer(@loaded, @catalog.stacks[name], path)
    }
  }

  ids = copy @catalog.stack(name)
  @load(ids)
  indexes.stack_of(@loaded, ids)
}

// Loads the index of each layer in use, and leaves out the users of those that it can't.
fn Store.load_all(edit self) -> Damage {
  claim identical(@catalog, old @catalog) and keeps_layers(old @loaded, @loaded)

  var damage = Damage {}
  _ = @try_to_load(@catalog.layers_in_use().keys(), edit damage.layers)
  for name, ids in @catalog.stacks {
    if ids.any(id => damage.layers.has(id)) { damage.left_out.add(name) }
  }

  damage
}
