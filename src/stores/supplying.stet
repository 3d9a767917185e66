// Makes layers ready for sites to read from. A new one is copied together from those in the store,
// and one that's in use is checked, and mended from good copies if it's bad.
part of stores

// Whether the layer has just been written, or read and found undamaged.
pub spec fn is_vouched_for(id: LayerId) -> Bool {
  Store.save_layer(_, id) returned _ or Store.is_intact(_, id) returned true
}

// A layer in use is synced as it's written, and any other before the catalog is saved.
spec fn are_synced_in_time(unsynced: [Text]) -> Bool {
  every Store.save_layer(_, id, _, is_used) returned _ { is_used or unsynced.has(layer_path(id)) }
}

pub spec fn has_true_ids(layers: Layers) -> Bool {
  every id, layer in layers { id == layer_files.id_of(layer) }
}

// Makes layers ready for the catalog to use, and returns those that are. Each of their files has to
// be in a loaded layer.
pub fn Store.supply(edit self, layers: Layers, edit troubles: Troubles) -> Set<LayerId> {
  proved require has_true_ids(layers)
  claim identical(@catalog, old @catalog) and keeps_layers(old @loaded, @loaded)
  claim if succeeds {
    every id in result { is_vouched_for(id) }
  }

  claim before Store.save_layer(_, id, layer) { identical(layer, layers[id].value) }
  claim if succeeds { are_synced_in_time(@unsynced) }

  in_use = @catalog.layers_in_use()
  var ready = Set<LayerId>(), sources = @sources(), has_loaded_all = false
  for id, layer in layers {
    var met = Troubles()
    var is_ready = @make_ready(id, layer, in_use.has(id), sources, edit met)

    // Any site may have a good copy, but it takes long to load them all.
    if not is_ready and not has_loaded_all {
      _ = @load_all()
      has_loaded_all = true
      sources = @sources()
      met.clear()
      is_ready = @make_ready(id, layer, in_use.has(id), sources, edit met)
    }

    for bad, trouble in met { troubles[bad] = trouble }
    if is_ready { ready.add(id) }
  }

  ready
}

// Returns what `supply` would, as far as the indexes tell. A layer in use can be mended if it's
// damaged, but would stay unreadable.
pub fn Store.foresee_supply(edit self, layers: Layers, edit troubles: Troubles) -> Set<LayerId> {
  ids = Set.of(layers.keys())
  _ = @try_to_load(ids.intersection(@catalog.layers_in_use()).keys(), edit troubles)
  ids.filter(id => troubles.get(id) is not some(:unreadable(_)))
}

// Checks a layer that's in use, or writes a new one and notes it for the sync. Returns whether a
// site may read from it.
fn Store.make_ready(
  edit self,
  id: LayerId,
  layer: Layer,
  is_used: Bool,
  sources: Sources,
  edit troubles: Troubles,
) -> Bool {
  if is_used { return @mend(id, layer, sources, edit troubles) }
  if not @copy_layer(id, layer, false, sources, edit troubles) { return false }
  @unsynced.push(layer_path(id))
  true
}

// Writes a layer from the loaded ones. Returns false if one of its files has no good copy.
fn Store.copy_layer(
  self,
  id: LayerId,
  layer: Layer,
  is_used: Bool,
  sources: Sources,
  edit troubles: Troubles,
) -> Bool {
  @save_layer(
    id,
    layer,
    is_used,
    (_, content, add) => @copy_from_any_layer(sources[content], content, add),
  ) catch NoGoodCopy(lost) {
    for source, trouble in lost.troubles { troubles[source] = trouble }
    return false
  }

  true
}

// Checks a layer in use, and writes it again if it's bad, since a sound site may squash or split to
// just the layer that another has lost. Returns whether it's good now.
fn Store.mend(self, id: LayerId, layer: Layer, sources: Sources, edit troubles: Troubles) -> Bool {
  troubles[id] = @trouble_with(id) else return true
  is_copied = @copy_layer(id, layer, true, sources, edit troubles) catch failure {
    if failure.reason is :full { fail failure }
    troubles[id] = :unwritable(failure)
    false
  }

  if not is_copied { return false }

  // A file that's replaced keeps its permissions, so it may be no more readable than it was.
  troubles[id] = @trouble_with(id) else :mended
  troubles[id] is :mended
}

fn Store.trouble_with(self, id: LayerId) -> Trouble? {
  is_intact = @is_intact(id) catch failure { return :unreadable(failure) }
  if is_intact { none } else { :damaged }
}

// The places in the loaded layers that have each file's bytes, whatever its path is there.
type Sources = Map<Content, List<Location>>

fn Store.sources(self) -> Sources {
  var sources = Sources()
  for id, layer in @loaded {
    for (content, offset) in layer_files.files(layer, @offsets[id]) {
      sources.get_or_insert(content, []).push(Location { layer: id, offset })
    }
  }

  sources
}

type NoGoodCopy { troubles: Troubles }
type WriteFailure { cause: io.Error }

// Passes on the first good copy. The last isn't tried first, since copying it shows what's wrong.
fn Store.copy_from_any_layer(
  self,
  copies: [Location],
  content: Content,
  add: fn([u8]) fails io.Error,
) {
  var troubles = Troubles(), chosen = copies[copies.size - 1]
  for location in copies[..copies.size - 1] {
    if @trouble_copying(location, content, _ => {}) is some(trouble) {
      troubles[location.layer] = trouble
    } else {
      chosen = location
      break
    }
  }

  troubles[chosen.layer] = @trouble_copying(chosen, content, add) else return
  fail NoGoodCopy { troubles }
}

// Returns what's wrong with the copy, if anything. It fails only if `add` does.
fn Store.trouble_copying(
  self,
  location: Location,
  content: Content,
  add: fn([u8]) fails io.Error,
) -> Trouble? {
  @read_from_layer(location, content, chunk => add(chunk) catch cause {
    fail WriteFailure { cause }
  }) catch e {
    return match e {
      StoreError(_) => :damaged
      io.Error(failure) => :unreadable(failure)
      WriteFailure(failure) => fail failure.cause
    }
  }

  none
}
