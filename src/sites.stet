// What can be done with one site's files.
import io
import ./catalogs { Site }
import ./changes { Changes }
import ./layers { Layer, Node }
import ./stacks
import ./stores { Store }
import ./uploads

pub type PathError = missing(Text) | is_folder(Text)

// Deletes `deletions` from the site, and then adds all that's in `upload`, as one new layer.
// Deleting "" empties the site. Returns the layer, or none if the site already looked like that.
pub fn seal(edit store: Store, site: Site, deletions: [Text], upload: io.Folder?) -> Layer? {
  stack = store.stack(site)
  var targets = Set.of(deletions)
  if targets.swap_remove("") { targets.extend(stacks.list(stack, "", false).keys()) }
  additions = if upload is some(folder) { uploads.scan(folder) } else { Layer.empty() }

  layer = Changes { deletions: targets, additions }.layer_for(stack)
  if layer.entries.is_empty() { return none }

  id = store.write_layer(layer, (path, content, add) => {
    uploads.pass_on(upload else panic("only an upload adds files"), path, content, add)
  })

  store.catalog.push(site, id)
  layer
}

// Lists a folder. A file is listed by itself.
pub fn list(edit store: Store, name: Str, path: Str, is_recursive: Bool) -> Map<Text, Node> {
  stack = store.stack(name)
  match node_at(stack, path) {
    :folder => stacks.list(stack, path, is_recursive)
    file => Map.of_pairs([(copy path, file)])
  }
}

// Passes a file's bytes to `add`.
pub fn read_file(edit store: Store, name: Str, path: Str, add: fn([u8]) fails io.Error) {
  :file(content) = node_at(store.stack(name), path) else fail PathError.is_folder(path)

  // What has been passed on can't be taken back, so the whole file is checked first.
  store.pass_on(content, _ => {})
  store.pass_on(content, add)
}

fn node_at(stack: [Frozen<Layer>], path: Str) -> Node {
  if path.is_empty() { return :folder }
  stacks.resolve(stack, path) else fail PathError.missing(path)
}
