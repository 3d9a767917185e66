// Layers for the tests, written by hand or generated, and a plain model of what a stack shows.
import sha256
import ./catalogs { Catalog, LayerId, Site }
import ./indexes { Layers }
import ./layer_files
import ./layers { Content, Entries, Entry, Layer, Node }
import ./stacks { Stack }
import ./workspaces { Workspace }

pub fn content(text: Str) -> Content { Content { digest: sha256.sha256(text), size: text.size } }

// Reads words such as "a/" for a folder, "a!" for an opaque one, "a/b=text" and "-a/c".
pub fn entries(words: Str) -> Entries {
  var all = Entries()
  for word in words.words() {
    if word.strip_prefix("-") is some(path) {
      all[path] = :deleted
    } else if word.cut('=') is (path, some(text)) {
      all[path] = :file(content(text))
    } else {
      all[word[..word.size - 1]] = if word.ends_with("!") { :opaque_folder } else { :folder }
    }
  }

  all
}

pub fn layer(words: Str) -> Layer { Layer.of(entries(words)) else panic("not a tree: {words}") }

// Reads layers with "|" between them, the bottom one first.
pub fn stack(text: Str) -> Stack { text.split('|').map(words => Frozen.of(layer(words))) }

// With so few paths, generated layers often meet. "a.b" and "ab" begin like "a" but aren't in it.
pub table Place | path: Str {
  a             | "a"
  a_a           | "a/a"
  a_b           | "a/b"
  a_a_a         | "a/a/a"
  a_dot         | "a.b"
  ab            | "ab"
  ab_a          | "ab/a"
}

pub table Kind  | entry: Entry {
  short         | :file(Content { digest: [1; 32], size: 10 })
  long          | :file(Content { digest: [2; 32], size: 200 })
  folder        | :folder
  opaque_folder | :opaque_folder
  deleted       | :deleted
}

pub type Sketch = List<(Place, Kind)>

// Whatever is in the way of an entry becomes a folder.
pub fn sketched_layer(sketch: Sketch) -> Layer {
  var all = Map.of(sketch, ((place, kind)) => (copy place.path, kind.entry))
  for (place, _) in sketch {
    for folder in Place.all {
      if place.path.starts_with("{folder.path}/") and all.get(folder.path) != :opaque_folder {
        all[folder.path] = :folder
      }
    }
  }

  Layer.of(all) else panic("each entry was given its folders")
}

pub fn sketched_stack(sketches: [Sketch]) -> Stack {
  sketches.map(sketch => Frozen.of(sketched_layer(sketch)))
}

// Unpacks the layers over each other from the bottom up, as one would on a real disk.
pub fn unpack(layers: [Frozen<Layer>]) -> Map<Text, Node> {
  var site = Map<Text, Node>()
  for each_layer in layers {
    for path in each_layer.entries.keys().sorted() {
      entry = each_layer.entries[path]
      if entry != :folder {
        site.retain((other, _) => other != path and not other.starts_with("{path}/"))
      }

      match entry {
        :file(bytes) => site[path] = :file(bytes)
        :folder | :opaque_folder => site[path] = :folder
        :deleted => {}
      }
    }
  }

  site
}

// A workspace with a site for each stack, named "site0", "site1" and so on.
pub fn workspace_of(sites: [Stack], left_out: [Text] = []) -> Workspace {
  var by_name = catalogs.Stacks(), known = Map<LayerId, Frozen<Layer>>()
  for number, site in sites {
    for each_layer in site { known[layer_files.id_of(each_layer)] = each_layer }
    by_name["site{number}"] = site.map(each_layer => layer_files.id_of(each_layer))
  }

  Workspace.new(Catalog.of(by_name), known, Set.of(left_out))
}

// The same, with each site following "theme@v1", which comes after them. The sites that are `saved`
// have a restore point too.
pub fn followers_of(release: Stack, sites: [Stack], saved: [Text] = []) -> Workspace {
  plain = workspace_of(sites + [copy release])
  var by_name = copy plain.stacks
  by_name["theme@v1"] = by_name.swap_remove("site{sites.size}") else panic("it was just added")
  var catalog = Catalog.of(by_name)
  for number in 0..sites.size { catalog.follow("site{number}", "theme@v1") }
  for site in saved { catalog.save_point("{site}@one") }
  Workspace.new(catalog, plain.layers, Set())
}

// Adds a layer to a site, in a store that's only in memory.
pub fn push_layer(edit catalog: Catalog, edit known: Layers, site: Site, layer: Frozen<Layer>) {
  id = layer_files.id_of(layer)
  known[id] = layer
  catalog.push(site, id)
}

pub fn stacks_in(workspace: Workspace) -> List<Stack> {
  workspace.stacks.map((_, ids) => workspace.stack_of(ids))
}

// The size of the files in all the layers, with each layer counted once.
pub fn stored_bytes(sites: [Stack]) -> Int {
  var distinct = Stack()
  for site in sites {
    for layer in site { distinct.push_unique(layer) }
  }

  distinct.sum(layer => layer.file_bytes())
}

// A layer with these of a folder's files, which are numbered. A file's bytes go by its `version`.
pub fn numbered_files(folder: Str, numbers: [Int], version: Str, size: Size) -> Frozen<Layer> {
  file = Entry.file(Content { ..content(version), size })
  Frozen.of(Layer.holding(Map.of(numbers, number => ("{folder}/{number}", file))))
}

pub fn up_to(count: Size) -> List<Int> { List.filled_by(count, number => number) }
