// A store on disk. It's a folder with two things in it:
//
//     catalog   the stack of each site and restore point, what it follows, and a checksum
//     layers/   a file for each layer, named by its id
//
// A change writes its new layers first, and takes effect when the catalog is replaced, which is
// atomic. Writers take turns by a lock on the folder. Readers don't wait for them, but share a lock
// on layers/, which keeps the layers that they're reading from being removed.
//
// This file opens a store under those locks, and writes a layer's file. Its parts do the rest.
part stores/loading, stores/reading, stores/supplying, stores/rearranging

import codec
import file_trees
import io
import ./catalog_files { load_catalog, save_catalog }
import ./catalogs { Catalog, LayerId, is_in_use }
import ./indexes { Layers, answer, decider, has_all, keeps_layers, shows_file }
import ./layer_files
import ./layers { Content, Layer }
import ./stacks { Stack, stack_answer }
import ./workspaces { Fallbacks, Workspace, looks_like, moves_are_known }

pub type StoreError = not_a_store | not_empty | damaged_catalog | damaged_layer(LayerId)

// What maintenance or a rollout found wrong with a layer.
pub type Trouble = damaged | unreadable(io.Error) | unwritable(io.Error) | mended
pub type Troubles = Map<LayerId, Trouble>

// The bad layers that a command met, and the sites and restore points that it left as they were.
pub data Damage { layers: Troubles = Map(), left_out: Set<Text> = Set() }

pub type Store {
  folder: io.Folder,
  pub catalog: Catalog,
  pub readonly loaded: Layers = Map(),
  offsets: Map<LayerId, List<Size>> = Map(),  // of each entry in the loaded layers
  unsynced: List<Text> = [],                  // the paths of new layers
}

// Does nothing to a store that's there already.
pub fn init(path: Path) {
  claim before save_catalog { last io.Folder.exists(_, "catalog") returned false }

  folder = io.Folder.open_or_create(path)
  _lock = folder.lock()
  has_layers = folder.stat("layers")?.kind == :folder
  if folder.exists("catalog") {
    if not has_layers or folder.stat("catalog")?.kind != :file { fail StoreError.not_empty }
    return folder.sync()
  }

  // An init that was cut short may have left these. But if there are layers, the catalog was lost,
  // and an empty one would have them all removed as unused.
  for name in folder.list_names() {
    is_ours = if name == "layers" {
      has_layers and folder.list_names("layers").is_empty()
    } else {
      file_trees.is_unfinished(name)
    }

    if not is_ours { fail StoreError.not_empty }
  }

  folder.make_folders("layers")
  save_catalog(folder, Catalog.of(Map()))
}

// Lets `look` read the store as it is now. Changes that others make meanwhile don't show.
pub fn read<E>(path: Path, look: fn(edit Store) fails E) {
  claim before load_catalog { io.Folder.lock returned _ }

  folder = io.Folder.open_to_read(path)
  _readers = layers_folder(folder).lock(shared: true)
  var store = Store { catalog: load_catalog(folder), folder }
  look(edit store)
}

// Saves all that `make` does to the store, or none of it.
pub fn change<T: Owned, E>(path: Path, make: fn(edit Store) -> T fails E) -> T {
  // The catalog is read under the lock, and replaced once, after the new layers have been synced.
  claim before load_catalog { io.Folder.lock(shared: false) returned _ }
  claim before save_catalog { io.Folder.sync_all returned _ and save_catalog never called }
  claim if succeeds { save_catalog returned _ }

  folder = io.Folder.open_to_edit(path)
  _lock = folder.lock()
  var store = Store { catalog: load_catalog(folder), folder }
  outcome = make(edit store)
  store.folder.sync_all(store.unsynced + ["layers"])
  save_catalog(store.folder, store.catalog)
  outcome
}

// Returns the writers' lock and the readers'. It never holds one while it waits for the other, or
// readers would wait for a slow writer, or writers for a slow reader.
pub fn lock_out_all(folder: io.Folder, layers: io.Folder) -> (io.Lock, io.Lock) {
  claim if succeeds {
    io.Folder.lock(folder, shared: false) returned _
      and io.Folder.lock(layers, shared: false) returned _
  }

  loop {
    writers = folder.lock()
    readers = layers.lock(wait: 0s) catch io.Error { reason: :busy, .. } {
      _ = take writers
      _turn = layers.lock()  // This only waits for the readers, and lets go at once.
      continue
    }

    return (writers, readers)
  }
}

pub fn layers_folder(folder: io.Folder) -> io.Folder {
  folder.subfolder("layers") catch io.Error { reason: :missing, .. } { fail StoreError.not_a_store }
}

pub fn layer_path(id: LayerId) -> Text { "layers/{codec.hex(id)}" }

// Identifies the folders that the store's files are in.
pub fn Store.folders(self) -> List<io.Stat> {
  ["", "layers"].filter_map(path => @folder.stat(path))
}

// Writes a layer's file, so that the catalog may use it. `source` passes on each file's bytes.
pub fn Store.write_layer<E>(
  edit self,
  layer: Layer,
  source: fn(Str, Content, fn([u8]) fails io.Error) fails E | io.Error,
) -> LayerId {
  claim identical(@catalog, old @catalog)
  claim if succeeds { result == layer_files.id_of(layer) }
  claim if succeeds {
    Store.save_layer(_, result) returned _ and @unsynced == old @unsynced + [layer_path(result)]
  }

  id = layer_files.id_of(layer)
  @save_layer(id, layer, is_used: not @catalog.users(id).is_empty(), source: source)
  @unsynced.push(layer_path(id))
  id
}

fn Store.save_layer<E>(
  self,
  id: LayerId,
  layer: Layer,
  is_used: Bool,
  source: fn(Str, Content, fn([u8]) fails io.Error) fails E | io.Error,
) {
  claim before io.Folder.save_with(_, saved, durable: is_durable) {
    is_durable or (not is_used and last io.Folder.exists(_, saved) returned false)
  }

  // A file of that name may be damaged, or torn by a crash, so it's written again. But it may also
  // be in use, and then its replacement can't wait to be synced with the others. Nor can a layer
  // in use that was lost, since the next run would take it for saved and move sites onto it.
  path = layer_path(id)
  @folder.save_with(path, durable: is_used or @folder.exists(path), fill: add => {
    layer_files.write(layer, add, (file_path, content) => source(file_path, content, add))
  })
}
