// A store on disk. It's a folder with two things in it:
//
//     catalog   the stack of each site and restore point, and a checksum
//     layers/   a file for each layer
//
// A change takes effect when the catalog is replaced, which is atomic. Writers take turns by a lock
// on the folder.
import bytes
import file_trees
import io
import sha256
import ./catalogs { Catalog }

pub type StoreError = not_a_store | not_empty | damaged_catalog

pub type Store { folder: io.Folder, pub catalog: Catalog }

// Does nothing to a store that's there already.
pub fn init(path: Path) {
  folder = io.Folder.open_or_create(path)
  _lock = folder.lock()
  if folder.exists("catalog") { return folder.sync() }

  // An init that was cut short may have left these. But if there are layers, the catalog was lost,
  // and an empty one would have them all removed as unused.
  for name in folder.list_names() {
    is_ours = if name == "layers" {
      folder.list_names("layers").is_empty()
    } else {
      file_trees.is_unfinished(name)
    }

    if not is_ours { fail StoreError.not_empty }
  }

  folder.make_folders("layers")
  save_catalog(folder, Catalog {})
}

// Lets `look` read the store as it is now. Changes that others make meanwhile don't show.
pub fn read<E>(path: Path, look: fn(edit Store) fails E) {
  folder = io.Folder.open_to_read(path)
  var store = Store { catalog: load_catalog(folder), folder }
  look(edit store)
}

// Saves all that `make` does to the store, or none of it.
pub fn change<E>(path: Path, make: fn(edit Store) fails E) {
  folder = io.Folder.open_to_edit(path)
  _lock = folder.lock()
  var store = Store { catalog: load_catalog(folder), folder }
  make(edit store)
  save_catalog(store.folder, store.catalog)
}

const checksum_size = 32

fn load_catalog(folder: io.Folder) -> Catalog {
  saved = folder.read("catalog") catch io.Error { reason: :missing, .. } {
    fail StoreError.not_a_store
  }

  body = saved.slice(checksum_size, saved.size) else fail StoreError.damaged_catalog
  if not saved.starts_with(sha256.sha256(body)) { fail StoreError.damaged_catalog }
  bytes.try_decode<Catalog>(body) else fail StoreError.damaged_catalog
}

fn save_catalog(folder: io.Folder, catalog: Catalog) {
  body = bytes.encode(catalog)
  folder.save("catalog", concat([sha256.sha256(body), body]))
}
