// A store on disk. It's a folder with two things in it:
//
//     catalog   the stack of each site and restore point, what it follows, and a checksum
//     layers/   a file for each layer, named by its id
//
// A change writes its new layers first, and takes effect when the catalog is replaced, which is
// atomic. Writers take turns by a lock on the folder. Readers don't wait for them, but share a lock
// on layers/, which keeps the layers that they're reading from being removed.
part stores/loading, stores/reading, stores/supplying

import codec
import file_trees
import io
import ./catalog_files { load_catalog, save_catalog }
import ./catalogs { Catalog, LayerId, is_in_use }
import ./indexes { Layers, answer, decider, has_all, keeps_layers, shows_file }
import ./layer_files
import ./layers { Content, Layer }
import ./stacks { Stack, stack_answer }
import ./workspaces { Workspace, looks_like, moves_are_known }

pub type StoreError = not_a_store | not_empty | damaged_catalog | damaged_layer(LayerId)

// What maintenance or a rollout found wrong with a layer.
pub type Trouble = damaged | unreadable(io.Error) | unwritable(io.Error) | mended
pub type Troubles = Map<LayerId, Trouble>

// The bad layers that a command met, and the sites and restore points that it left as they were.
pub data Damage { layers: Troubles = Map(), left_out: Set<Text> = Set() }

pub type Store {
  folder: io.Folder,
  pub catalog: Catalog,
  pub readonly loaded: Layers = Map(),
  offsets: Map<LayerId, List<Size>> = Map(),  // of each entry in the loaded layers
  unsynced: List<Text> = [],                  // the paths of new layers
}

// Does nothing to a store that's there already.
pub fn init(path: Path) {
  claim before save_catalog { last io.Folder.exists(_, "catalog") returned false }

  folder = io.Folder.open_or_create(path)
  _lock = folder.lock()
  has_layers = folder.stat("layers")?.kind == :folder
  if folder.exists("catalog") {
    if not has_layers or folder.stat("catalog")?.kind != :file { fail StoreError.not_empty }
    return folder.sync()
  }

  // An init that was cut short may have left these. But if there are layers, the catalog was lost,
  // and an empty one would have them all removed as unused.
  for name in folder.list_names() {
    is_ours = if name == "layers" {
      has_layers and folder.list_names("layers").is_empty()
    } else {
      file_trees.is_unfinished(name)
    }

    if not is_ours { fail StoreError.not_empty }
  }

  folder.make_folders("layers")
  save_catalog(folder, Catalog.of(Map()))
}

// Lets `look` read the store as it is now. Changes that others make meanwhile don't show.
pub fn read<E>(path: Path, look: fn(edit Store) fails E) {
  claim before load_catalog { io.Folder.lock returned _ }

  folder = io.Folder.open_to_read(path)
  _readers = layers_folder(folder).lock(shared: true)
  var store = Store { catalog: load_catalog(folder), folder }
  look(edit store)
}

// Saves all that `make` does to the store, or none of it.
pub fn change<T: Owned, E>(path: Path, make: fn(edit Store) -> T fails E) -> T {
  // The catalog is read under the lock, and replaced once, after the new layers have been synced.
  claim before load_catalog { io.Folder.lock(shared: false) returned _ }
  claim before save_catalog { io.Folder.sync_all returned _ and save_catalog never called }
  claim if succeeds { save_catalog returned _ }

  folder = io.Folder.open_to_edit(path)
  _lock = folder.lock()
  var store = Store { catalog: load_catalog(folder), folder }
  outcome = make(edit store)
  store.folder.sync_all(store.unsynced + ["layers"])
  save_catalog(store.folder, store.catalog)
  outcome
}

// Returns the writers' lock and the readers'. It never holds one while it waits for the other, or
// readers would wait for a slow writer, or writers for a slow reader.
pub fn lock_out_all(folder: io.Folder, layers: io.Folder) -> (io.Lock, io.Lock) {
  claim if succeeds {
    io.Folder.lock(folder, shared: false) returned _
      and io.Folder.lock(layers, shared: false) returned _
  }

  loop {
    writers = folder.lock()
    readers = layers.lock(wait: 0s) catch io.Error { reason: :busy, .. } {
      _ = take writers
      _turn = layers.lock()  // This only waits for the readers, and lets go at once.
      continue
    }

    return (writers, readers)
  }
}

pub fn layers_folder(folder: io.Folder) -> io.Folder {
  folder.subfolder("layers") catch io.Error { reason: :missing, .. } { fail StoreError.not_a_store }
}

pub fn layer_path(id: LayerId) -> Text { "layers/{codec.hex(id)}" }

// Identifies the folders that the store's files are in.
pub fn Store.folders(self) -> List<io.Stat> {
  ["", "layers"].filter_map(path => @folder.stat(path))
}

// Writes a layer's file, so that the catalog may use it. `source` passes on each file's bytes.
pub fn Store.write_layer<E>(
  edit self,
  layer: Layer,
  source: fn(Str, Content, fn([u8]) fails io.Error) fails E | io.Error,
) -> LayerId {
  claim identical(@catalog, old @catalog)
  claim if succeeds { result == layer_files.id_of(layer) }
  claim if succeeds {
    Store.save_layer(_, result) returned _ and @unsynced == old @unsynced + [layer_path(result)]
  }

  id = layer_files.id_of(layer)
  @save_layer(id, layer, is_used: not @catalog.users(id).is_empty(), source: source)
  @unsynced.push(layer_path(id))
  id
}

fn Store.save_layer<E>(
  self,
  id: LayerId,
  layer: Layer,
  is_used: Bool,
  source: fn(Str, Content, fn([u8]) fails io.Error) fails E | io.Error,
) {
  claim before io.Folder.save_with(_, saved, durable: is_durable) {
    is_durable or (not is_used and last io.Folder.exists(_, saved) returned false)
  }

  // A file of that name may be damaged, or torn by a crash, so it's written again. But it may also
  // be in use, and then its replacement can't wait to be synced with the others. Nor can a layer
  // in use that was lost, since the next run would take it for saved and move sites onto it.
  path = layer_path(id)
  @folder.save_with(path, durable: is_used or @folder.exists(path), fill: add => {
    layer_files.write(layer, add, (file_path, content) => source(file_path, content, add))
  })
}

// Lets `work` rearrange the stacks, and writes the new layers that they end up with. Damage to a
// file's bytes only shows as they're copied, so `work` starts again without the stacks that it hit.
// But a site may have been hit only in making room, or by its release's damage. So it's tried again
// without each of those, and counts as left out only if nothing can be done for it then.
pub fn Store.rearrange<T: Owned>(edit self, work: fn(edit Workspace) -> T) -> (T, Damage) {
  claim before Store.adopt(_, _, ready) {
    every id in ready { is_vouched_for(id) }
  }

  claim if succeeds {
    last Store.adopt(_, workspace) returned true
      and is_adopted(old @catalog, @catalog, workspace, result.1.left_out)
  }

  var damage = @load_all(), ready = Set<LayerId>(), detached = Set<Text>()
  var unsound = Set<Text>()
  loop {
    invariant identical(@catalog, old @catalog)

    var workspace = Workspace.new(@catalog, @loaded, damage.left_out, detached, unsound)
    outcome = work(edit workspace)
    retried = Set.of(detached.keys() + unsound.keys())
    stuck = retried.filter(name => workspace.stacks.get(name) == @catalog.stacks.get(name))
    if @adopt(workspace, edit ready, edit damage) {
      damage.left_out.add_all(stuck)
      return (outcome, damage)
    }

    hit = damage.left_out.filter(name => {
      workspace.stacks.has(name)
        and not unsound.has(name)
        and @catalog.stacks[name].any(id => damage.layers.has(id))
    })

    damage.left_out.remove_all(hit)
    unsound.add_all(hit)

    followers = damage.left_out.filter(name => workspace.follows.has(name))
    damage.left_out.remove_all(followers)
    detached.add_all(followers)
  }
}

// Makes the workspace's stacks the catalog's. Each caller has to prove that every site and restore
// point will show what it does now. If damage keeps some stacks from having their new layers, it
// leaves those out, and returns false with the catalog as it was. `ready` has the layers that have
// been written or checked, so that a later call needn't do that again.
fn Store.adopt(
  edit self,
  workspace: Workspace,
  edit ready: Set<LayerId>,
  edit damage: Damage,
) -> Bool {
  proved require looks_like(workspace, @catalog.stacks_except(damage.left_out), @loaded)
  proved require moves_are_known(workspace, @catalog.stacks_except(damage.left_out), @loaded)
  claim identical(@loaded, old @loaded)
  claim if succeeds and not result { identical(@catalog, old @catalog) }
  claim if succeeds and result {
    identical(damage.left_out, old damage.left_out)
      and is_adopted(old @catalog, @catalog, workspace, damage.left_out)
  }

  claim every id in ready { (old ready).has(id) or is_vouched_for(id) }

  // The new catalog names no layer that isn't on disk.
  claim if succeeds and result {
    every _, ids in workspace.stacks {
      every id in ids { is_in_use(old @catalog, id) or ready.has(id) }
    }
  }

  // Nor does a site trade its own good copy of a file for a damaged one.
  claim if succeeds and result {
    every name, ids in workspace.stacks {
      every path: Str {
        if shows_file(workspace.layers, ids, path)
            and decider(workspace.layers, ids, path) is some(id) {
          decider(old @loaded, (old @catalog).stacks.get(name) else [], path) == id or ready.has(id)
        }
      }
    }
  }

  claim before Store.save_layer(_, id, layer) { identical(layer, workspace.layers[id].value) }

  // A layer in use is synced as it's written, and any other before the catalog is saved.
  claim if succeeds {
    every Store.save_layer(_, id, _, is_used) returned _ {
      is_used or @unsynced.has(layer_path(id))
    }
  }

  in_use = @catalog.layers_in_use()
  sources = @sources()
  var is_complete = true
  for id, names in gained_layers(@catalog, workspace) {
    if ready.has(id) { continue }
    if @make_ready(id, workspace.layers[id], in_use.has(id), sources, edit damage.layers) {
      ready.add(id)
      if not in_use.has(id) { @unsynced.push(layer_path(id)) }
    } else {
      damage.left_out.extend(names)
      is_complete = false
    }
  }

  if not is_complete { return false }
  @catalog = @catalog.with_stacks(workspace.stacks)
  true
}

// Whoever is left out keeps exactly the layers that they had, and the rest have the workspace's.
// Everyone follows what they did.
spec fn is_adopted(was: Catalog, now: Catalog, workspace: Workspace, left_out: Set<Text>) -> Bool {
  identical(now.follows, was.follows) and every name: Str {
    now.stacks.get(name)
      == if left_out.has(name) { was.stacks.get(name) } else { workspace.stacks.get(name) }
  }
}

// Returns the layers that a stack may now read a file from, and didn't before, with those stacks.
fn gained_layers(catalog: Catalog, workspace: Workspace) -> Map<LayerId, List<Text>> {
  claim every name, ids in workspace.stacks {
    every id in ids {
      result.has(id)
        or (catalog.stacks.get(name) is some(before)
          and before.has(id)
          and not workspace.relied_on.has((name, id)))
    }
  }

  var gained = Map<LayerId, List<Text>>()
  for name, ids in workspace.stacks {
    before = Set.of(catalog.stacks[name])
    for id in ids {
      if not before.has(id) or workspace.relied_on.has((name, id)) {
        gained.get_or_insert(id, []).push(name)
      }
    }
  }

  gained
}
