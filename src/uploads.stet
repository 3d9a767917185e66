// A folder of files that a customer wants added to their site.
import file_details
import io
import system
import ./changes { only_adds }
import ./layer_files
import ./layers { Content, Entries, Layer }
import ./operands

pub type UploadError =
  | special_file(Text)  // A link could lead anywhere on the host, so none is followed.
  | reserved_name(Text)
  | too_deep(Text)
  | overlaps_store
  | changed(Text)

// The most names in a path. A seal's time grows steeply with that, and other writers wait for it.
pub const max_names = 256

pub fn open(folder: Path, store: Path) -> io.Folder {
  upload = operands.open_folder(folder)
  if io.is_within(folder, store) or io.is_within(store, folder) { fail UploadError.overlaps_store }
  upload
}

// Reads all the files, to learn their digests, and fails if the upload's names change meanwhile. It
// refuses the store's folders by their identity, since a second mount, or a link that changes, gets
// past the paths that `open` compares.
pub fn scan(upload: io.Folder, store_folders: [io.Stat]) -> Layer {
  claim if succeeds { only_adds(result) }
  claim if succeeds {
    every path, _ in result.entries { path.bytes.count(byte => byte == '/') + 1 <= 256 }
  }

  if upload.stat() is some(top) { refuse_store(top, store_folders) }
  listing = list(upload)
  before = stamps(upload, listing)
  var entries = Entries()
  for found in listing {
    refuse_store(found.stat, store_folders)
    if is_too_deep(found.name) { fail UploadError.too_deep(found.name) }
    if is_reserved(found.name) { fail UploadError.reserved_name(found.name) }
    entries[found.name] = match found.stat.kind {
      :folder => :folder
      :file => :file(layer_files.pass_on(open_file(upload, found.name), 0, Size.largest(), _ => {}))
      else => fail UploadError.special_file(found.name)
    }
  }

  // A walk isn't atomic, so it can miss what's moved meanwhile. But if no folder has changed since
  // the first stamps were taken, the second walk has missed nothing.
  refuse_change(before, stamps(upload, list(upload)))
  Layer.of(entries) else panic("a walk lists each folder that it enters")
}

fn list(upload: io.Folder) -> List<io.Entry> {
  upload.walk(enter: path => not is_too_deep(path)) catch failure {
    // A walk says that of a folder which has changed while it was further down.
    if failure.reason is :busy { fail UploadError.changed("") }
    fail_at("", failure)
  }
}

// What a name stands for. A folder's time moves on whenever a name in it comes or goes, so it shows
// a change that has been undone too. Unlike its time of modification, nobody can put it back.
type Stamp = folder(inode: Int, changed: system.FileTime) | other(inode: Int)
type Stamps = Map<Text, Stamp>

fn stamps(upload: io.Folder, listing: [io.Entry]) -> Stamps {
  var all = Stamps()
  all[""] = folder_stamp(upload, "")
  for found in listing {
    is_folder = found.stat.kind == :folder
    all[found.name] = if is_folder {
      folder_stamp(upload, found.name)
    } else {
      :other(found.stat.inode)
    }
  }

  all
}

fn folder_stamp(upload: io.Folder, path: Str) -> Stamp {
  found = file_details.metadata_in(upload, path) catch failure { fail_at(path, failure) }
  some(metadata) = found else fail UploadError.changed(path)
  :folder(metadata.inode, metadata.changed)
}

fn refuse_change(before: Stamps, after: Stamps) {
  // A folder comes before what's in it, so the last path says the most.
  changed = (before.keys() + after.keys()).last_where(path => before.get(path) != after.get(path))
  if changed is some(path) { fail UploadError.changed(path) }
}

fn open_file(upload: io.Folder, path: Str) -> io.File {
  upload.open(path) catch failure { fail_at(path, failure) }
}

// A path that has been listed may be gone by now, or be something else. That's no fault of the
// disk.
fn fail_at(path: Str, failure: io.Error) -> never {
  if failure.reason is :missing | :not_folder | :is_folder | :not_file | :link | :changed {
    fail UploadError.changed(path)
  }

  fail failure
}

fn refuse_store(found: io.Stat, store_folders: [io.Stat]) {
  if store_folders.any(folder => folder.is_same_file(found)) { fail UploadError.overlaps_store }
}

fn is_too_deep(path: Str) -> Bool { path.bytes.count(byte => byte == '/') >= max_names }

// An export is built under such a name, and so refuses to write one.
fn is_reserved(path: Str) -> Bool { "/{path}".lower_ascii().contains("/.partial-tree-of-") }

// Passes a file's bytes to `add`, and fails if they aren't the ones that `scan` saw.
pub fn pass_on(upload: io.Folder, path: Str, content: Content, add: fn([u8]) fails io.Error) {
  if layer_files.pass_on(open_file(upload, path), 0, Size.largest(), add) != content {
    fail UploadError.changed(path)
  }
}
