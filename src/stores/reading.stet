// Reads files' bytes out of the layers, and checks them against their digests.
part of stores

data Location { layer: LayerId, offset: Size }

fn Store.open_layer(self, id: LayerId) -> io.File {
  @folder.open(layer_path(id)) catch io.Error { reason: :missing, .. } {
    fail StoreError.damaged_layer(id)
  }
}

// Passes on the bytes of a file that a loaded stack shows, and then fails if they were wrong.
pub fn Store.read_site_file<E>(self, name: Str, path: Str, add: fn([u8]) fails E | io.Error) {
  claim before Store.read_from_layer(_, location, content) {
    is_source(self, name, path, location.layer, content)
  }

  (location, content) = @locate(name, path)
  @read_from_layer(location, content, add)
}

// This is for bytes that can't be taken back. It reads twice, and fails before it passes on any
// that are wrong.
pub fn Store.read_site_file_twice(self, name: Str, path: Str, add: fn([u8]) fails io.Error) {
  claim before layer_files.pass_on_checked(_, _, content) {
    last Store.open_layer(_, id) returned _ and is_source(self, name, path, id, content)
  }

  claim if succeeds { layer_files.pass_on_checked returned true }

  (location, content) = @locate(name, path)
  if not layer_files.pass_on_checked(@open_layer(location.layer), location.offset, content, add) {
    fail StoreError.damaged_layer(location.layer)
  }
}

// A file is read from the layer that has it at that path, and never from a copy that a squash could
// drop.
spec fn is_source(store: Store, name: Str, path: Str, id: LayerId, content: Content) -> Bool {
  ids = store.catalog.stacks[name]
  if answer(store.loaded, ids, path) is :found(:file(shown)) {
    content == shown and decider(store.loaded, ids, path) == id
  } else {
    true
  }
}

fn Store.locate(self, name: Str, path: Str) -> (Location, Content) {
  claim if succeeds { is_source(self, name, path, result.0.layer, result.1) }

  id = indexes.holder(@loaded, @catalog.stack(name), path) else panic("a layer has the file")
  entries = @loaded[id].entries
  at = entries.position(path) else panic("the holder has that path")
  :file(content) = entries.value_at(at) else panic("the stack shows a file there")
  (Location { layer: id, offset: @offsets[id][at] }, content)
}

// Passes on the bytes that lie at one place in a layer, and then fails if they aren't `content`'s.
fn Store.read_from_layer<E>(
  self,
  location: Location,
  content: Content,
  add: fn([u8]) fails E | io.Error,
) {
  claim if succeeds {
    last layer_files.pass_on returned passed and passed == content
  }

  file = @open_layer(location.layer)
  if layer_files.pass_on(file, location.offset, content.size, add) != content {
    fail StoreError.damaged_layer(location.layer)
  }
}

// Reads all of a layer's file, and returns whether it's there and undamaged.
pub fn Store.is_intact(self, id: LayerId) -> Bool {
  file = @open_layer(id) catch StoreError(_) { return false }
  found = layer_files.read_index(file, id) else return false
  layer_files.files(found.layer, found.offsets).all(((content, offset)) => {
    layer_files.pass_on(file, offset, content.size, _ => {}) == content
  })
}
