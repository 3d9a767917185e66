// Frees a store's space. Nothing else removes a layer's file.
import codec
import file_changes
import io
import ./catalog_files { load_catalog, save_catalog }
import ./catalogs { LayerId, is_in_use }
import ./stores { layer_path, layers_folder, lock_out_all }

pub data Removed { layers: Int = 0, bytes: Int = 0 }

// Removes the layers that no site or restore point uses, and whatever a crash left behind.
pub fn collect(path: Path) -> Removed {
  // A layer is removed only if the store's catalog doesn't use it, and that's safely on disk.
  claim before remove_layer(_, id) {
    last load_catalog returned catalog and not is_in_use(catalog, id)
  }

  // A sync stands in for saving it again only if the disk is full.
  claim before remove_layer(_, id) {
    (last save_catalog(_, catalog) returned _ and not is_in_use(catalog, id))
      or (save_catalog failed io.Error { reason: :full, .. } and io.Folder.sync(_, "") returned _)
  }

  // No reader or writer is at work, so that catalog is the only one in use.
  claim before load_catalog { lock_out_all returned _ }

  folder = io.Folder.open_to_edit(path)
  _locks = lock_out_all(folder, layers_folder(folder))

  // A writer that was killed may have left a catalog that isn't durable. A power cut would then
  // bring back the one before it, without its layers. With no room to save it again, a sync has to
  // do, since nothing else can make room.
  catalog = load_catalog(folder)
  save_catalog(folder, catalog) catch io.Error { reason: :full, .. } { folder.sync("") }

  // A layer in use isn't even looked up, so its damage can't get in the way.
  in_use = catalog.layers_in_use()
  var removed = Removed {}
  for name in folder.list_names("layers") {
    if parse_id(name) is some(id) and not in_use.has(id) {
      found = folder.stat(layer_path(id)) else continue
      remove_layer(folder, id)
      removed.layers += 1
      removed.bytes += found.size
    }
  }

  _ = file_changes.remove_temps("{path}/layers")
  folder.sync("layers")
  removed
}

fn remove_layer(folder: io.Folder, id: LayerId) {
  claim before io.Folder.remove(_, path) { path == layer_path(id) }

  folder.remove(layer_path(id), durable: false)
}

// Returns none for a file that isn't named like a layer.
fn parse_id(name: Str) -> LayerId? {
  digest = try codec.from_hex(name)
  if digest.size != 32 or codec.hex(digest) != name { return none }
  var id: LayerId = [0; 32]
  for at, byte in digest { id[at] = byte }
  id
}
