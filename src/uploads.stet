// A folder of files that a customer wants added to their site.
import io
import ./changes { only_adds }
import ./layer_files
import ./layers { Content, Entries, Layer }

pub type UploadError =
  | special_file(Text)  // A link could lead anywhere on the host, so none is followed.
  | reserved_name(Text)
  | too_deep(Text)
  | overlaps_store
  | changed(Text)

// The most names in a path. A seal's time grows steeply with that, and other writers wait for it.
pub const max_names = 256

pub fn open(folder: Path, store: Path) -> io.Folder {
  if io.is_within(folder, store) or io.is_within(store, folder) { fail UploadError.overlaps_store }
  io.Folder.open_to_read(folder)
}

// Reads all the files, to learn their digests. It refuses the store's folders by their identity,
// since a second mount, or a link that changes, gets past the paths that `open` compares.
pub fn scan(upload: io.Folder, store_folders: [io.Stat]) -> Layer {
  claim if succeeds { only_adds(result) }
  claim if succeeds {
    every path, _ in result.entries { path.bytes.count(byte => byte == '/') + 1 <= 256 }
  }

  if upload.stat() is some(top) { refuse_store(top, store_folders) }
  var entries = Entries()
  for found in upload.walk(enter: path => not is_too_deep(path)) {
    refuse_store(found.stat, store_folders)
    if is_too_deep(found.name) { fail UploadError.too_deep(found.name) }
    if is_reserved(found.name) { fail UploadError.reserved_name(found.name) }
    entries[found.name] = match found.stat.kind {
      :folder => :folder
      :file => :file(layer_files.pass_on(upload.open(found.name), 0, Size.largest(), _ => {}))
      else => fail UploadError.special_file(found.name)
    }
  }

  Layer.of(entries) else panic("a walk lists each folder that it enters")
}

fn refuse_store(found: io.Stat, store_folders: [io.Stat]) {
  if store_folders.any(folder => folder.is_same_file(found)) { fail UploadError.overlaps_store }
}

fn is_too_deep(path: Str) -> Bool { path.bytes.count(byte => byte == '/') >= max_names }

// An export is built under such a name, and so refuses to write one.
fn is_reserved(path: Str) -> Bool { "/{path}".lower_ascii().contains("/.partial-tree-of-") }

// Passes a file's bytes to `add`, and fails if they aren't the ones that `scan` saw.
pub fn pass_on(upload: io.Folder, path: Str, content: Content, add: fn([u8]) fails io.Error) {
  if layer_files.pass_on(upload.open(path), 0, Size.largest(), add) != content {
    fail UploadError.changed(path)
  }
}
