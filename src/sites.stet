// What can be done with one site's files.
import error
import file_trees
import io
import system
import ./catalogs { Site, only_sets }
import ./changes { Changes, carries_out, has_conflict, only_adds }
import ./layer_files
import ./layers { Layer, Node }
import ./operands { OperandError }
import ./stacks
import ./stores { Store }
import ./trimming { changes_nothing, repeats_no_file }
import ./uploads

pub type PathError = missing(Text) | is_folder(Text)

// Deletes `deletions` from the site, and then adds all that's in `upload`, as one new layer.
// Deleting "" empties the site. Returns the layer, or none if the site already looked like that.
pub fn seal(edit store: Store, site: Site, deletions: [Text], upload: io.Folder?) -> Layer? {
  // The site gains the layer, once that's written, and no other site or restore point changes.
  claim before catalogs.Catalog.push(_, _, id) {
    any Store.write_layer returned written { written == id }
  }

  claim if succeeds {
    if result is some(layer) {
      only_sets(
        old store.catalog,
        store.catalog,
        site,
        (old store.catalog).stacks[site] + [layer_files.id_of(layer)],
        (old store.catalog).follows.get(site),
      )
    } else {
      identical(store.catalog, old store.catalog)
    }
  }

  // The layer does what was asked to the site's own stack, and holds only what changed.
  claim if succeeds {
    last Store.stack(_, site) returned stack
      and last changes_for(deletions, _) returned asked
      and not has_conflict(asked, stack)
      and carries_out(result else Layer.empty(), asked, stack)
      and if result is some(layer) {
        repeats_no_file(layer, stack) and not changes_nothing(layer, stack)
      }
  }

  stack = store.stack(site)
  layer = changes_for(deletions, upload, store.folders()).layer_for(stack)
  if layer.entries.is_empty() { return none }

  id = store.write_layer(layer, (path, content, add) => {
    uploads.pass_on(upload else panic("only an upload adds files"), path, content, add)
  })

  store.catalog.push(site, id)
  layer
}

fn changes_for(deletions: [Text], upload: io.Folder?, store_folders: [io.Stat]) -> Changes {
  claim if succeeds { only_adds(result.additions) }
  claim if succeeds {
    every path: Text { result.deletions.has(path) == deletions.has(path) }
  }

  additions = if upload is some(folder) {
    uploads.scan(folder, store_folders)
  } else {
    Layer.empty()
  }

  Changes { deletions: Set.of(deletions), additions }
}

// Lists a folder. A file is listed by itself.
pub fn list(edit store: Store, name: Str, path: Str, is_recursive: Bool) -> Map<Text, Node> {
  stack = store.stack(name)
  match node_at(stack, path) {
    :folder => stacks.list(stack, path, is_recursive)
    file => Map.of_pairs([(copy path, file)])
  }
}

// Passes a file's bytes to `add`.
pub fn read_file(edit store: Store, name: Str, path: Str, add: fn([u8]) fails io.Error) {
  if node_at(store.stack(name), path) is :folder { fail PathError.is_folder(path) }
  store.read_site_file_twice(name, path, add)
}

// Whatever a site can hold may be exported, so the limits that are meant for archives are lifted.
const export_options = system.TreeOptions {
  max_total_bytes: Size.largest(),
  max_entries: Size.largest(),
  max_name_bytes: Size.largest(),
  max_depth: Size.largest(),
  allow_control_chars: true,
  allow_git: true,
  mode: 0o666,
}

// Writes all that a site shows to a new folder, which appears whole or not at all.
pub fn export(edit store: Store, name: Str, to: Path) {
  nodes = stacks.view(store.stack(name))
  var has_begun = false
  file_trees.save_tree_with(to, export_options, (edit tree) => {
    has_begun = true
    for path in nodes.keys().sorted() {
      match nodes[path] {
        :folder => tree.add_folder(path)
        :file(_) => tree.add_file(path, fill: add => store.read_site_file(name, path, add))
      }
    }
  }) catch error.Error(failure) {
    // Once it has begun, a failure may be about a name in the site. But `to` may also have been
    // taken.
    is_refused = if has_begun {
      failure.code == "exists" and io.exists(to)
    } else {
      failure.code is "exists" | "missing" | "not_folder" | "invalid"
    }

    if is_refused { fail OperandError.not_new("{to}") }
    fail failure
  }
}

fn node_at(stack: [Frozen<Layer>], path: Str) -> Node {
  if path.is_empty() { return :folder }
  stacks.resolve(stack, path) else fail PathError.missing(path)
}
