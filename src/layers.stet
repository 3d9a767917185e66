// One layer: the files that it adds, and what it hides in the layers below. This is only the index.
// A file's bytes stay on disk, and are known here by their size and digest.
import ./site_paths { ancestors, is_beneath }

pub type Digest = [u8; 32]  // SHA-256
pub data Content { digest: Digest, size: Size }

pub type Entry =
  | file(Content)
  | folder         // Its children are merged with those that the layers below have there.
  | opaque_folder  // It hides everything that the layers below have beneath it.
  | deleted

pub type Entries = Map<Text, Entry>

// What a site shows at a path.
pub type Node = file(Content) | folder

// What a layer says about a path. If it's `unmentioned`, the layers below decide.
pub type Answer = found(Node) | hidden | unmentioned

pub fn Answer.node(self) -> Node? {
  if self is :found(node) { node } else { none }
}

pub table Entry.answer(self) -> Answer {
  :file(content)            => :found(:file(content))
  :folder or :opaque_folder => :found(:folder)
  :deleted                  => :hidden
}

pub fn Entry.is_folder(self) -> Bool { self is :folder | :opaque_folder }

// Every entry is in a folder that the same layer has.
pub spec fn is_tree(entries: Entries) -> Bool {
  every path: Str, folder: Str {
    if entries.has(path) and is_beneath(path, folder) {
      entries.get(folder) is some(entry) and entry.is_folder()
    }
  }
}

pub type Layer { pub readonly entries: Entries }
  claim is_tree(@entries)

pub fn Layer.empty() -> Layer { Layer { entries: Map() } }

// Returns none if an entry isn't in a folder.
pub fn Layer.of(take entries: Entries) -> Layer? {
  claim (result is not none) == is_tree(old entries)
  claim if result is some(layer) { identical(layer.entries, old entries) }

  for path, _ in entries {
    for folder in ancestors(path) {
      if not (entries.get(folder) is some(entry) and entry.is_folder()) { return none }
    }
  }

  Layer { entries }
}

// Returns a layer with `leaves`, and a plain folder at each other path that leads to one. None of
// them may be beneath a file or a marker.
pub fn Layer.holding(leaves: Entries) -> Layer {
  claim every path, entry in leaves { result.entries.get(path) == entry }
  claim every path, entry in result.entries {
    leaves.has(path) or (entry == :folder and any leaf, _ in leaves { is_beneath(leaf, path) })
  }

  var entries = copy leaves
  for path, _ in leaves {
    for folder in ancestors(path) {
      if not entries.has(folder) { entries[folder] = :folder }
    }
  }

  Layer.of(entries) else panic("a leaf is beneath a file or a marker")
}

// The size of all its files.
pub fn Layer.file_bytes(self) -> Int {
  var total = 0
  for _, entry in @entries {
    if entry is :file(content) { total += content.size }
  }

  total
}

// A file, a deletion marker or an opaque folder covers all that's beneath it in the layers below.
pub spec fn covered(layer: Layer, path: Str) -> Bool {
  any folder: Str {
    is_beneath(path, folder) and layer.entries.get(folder) is some(entry) and entry != :folder
  }
}

pub fn Layer.covers(self, path: Str) -> Bool {
  claim result == covered(self, path)

  ancestors(path).any(folder => @entries.get(folder) is some(entry) and entry != :folder)
}

pub spec fn layer_answer(layer: Layer, path: Str) -> Answer {
  if layer.entries.get(path) is some(entry) { return entry.answer() }
  if covered(layer, path) { :hidden } else { :unmentioned }
}

pub fn Layer.look_up(self, path: Str) -> Answer {
  claim result == layer_answer(self, path)

  if @entries.get(path) is some(entry) { return entry.answer() }
  if @covers(path) { :hidden } else { :unmentioned }
}

// What two layers say together.
pub spec fn over(upper: Answer, lower: Answer) -> Answer {
  if upper == :unmentioned { lower } else { upper }
}

// The entry that a path has once two layers are merged. A plain folder over something that hid its
// children, such as a deletion marker, has to go on hiding them.
spec fn merged_entry(upper: Layer, lower: Layer, path: Str) -> Entry? {
  match upper.entries.get(path) {
    none => if covered(upper, path) { none } else { lower.entries.get(path) }
    some(:folder) if lower.entries.get(path) is some(entry) and entry != :folder => :opaque_folder
    some(entry) => entry
  }
}

// Returns one layer that can stand for both in any stack. Its time goes by the size of `lower`.
pub fn Layer.merged_over(take self, lower: Layer) -> Layer {
  claim every path: Str {
    layer_answer(result, path) == over(layer_answer(old self, path), layer_answer(lower, path))
  }

  spec upper = self
  var inherited = Entries()
  for path, entry in lower.entries {
    invariant every other: Str {
      if inherited.get(other) is some(kept) {
        merged_entry(upper, lower, other) == kept
      } else {
        _rest.has(other) or merged_entry(upper, lower, other) == upper.entries.get(other)
      }
    }

    match @entries.get(path) {
      none => if not @covers(path) { inherited[path] = entry }
      some(above) => if above == :folder and entry != :folder { inherited[path] = :opaque_folder }
    }
  }

  var entries = take @entries
  for path, entry in inherited { entries[path] = entry }

  prove every path: Str { entries.get(path) == merged_entry(upper, lower, path) }
  proof site_paths.beneath_is_transitive()
  Layer { entries }
}

// Whether `path` is one of `paths`, or a folder that one of them is in.
spec fn leads_to(path: Str, paths: Set<Text>) -> Bool {
  paths.has(path) or any leaf in paths { is_beneath(leaf, path) }
}

// Returns a layer with just the entries at `paths`, and the folders that they're in.
pub fn Layer.portion(self, paths: Set<Text>) -> Layer {
  claim every path: Str {
    result.entries.get(path) == @entries.get(path)
      or (not paths.has(path) and not result.entries.has(path))
  }

  claim every path, _ in result.entries { leads_to(path, paths) }

  var entries = Entries()
  for path, entry in @entries {
    invariant is_tree(entries)
    invariant every other, _ in entries { leads_to(other, paths) }
    invariant every other: Str {
      entries.get(other) == @entries.get(other)
        or (not entries.has(other) and (_rest.has(other) or not paths.has(other)))
    }

    if not paths.has(path) { continue }
    spec before = entries
    folders = ancestors(path)
    for at, folder in folders {
      invariant every other: Str {
        entries.get(other)
          == if folders[..at].has(other) { @entries.get(other) } else { before.get(other) }
      }

      entries[folder] = @entries[folder]
    }

    entries[path] = entry
    proof site_paths.beneath_is_transitive()
  }

  Layer { entries }
}

// Whether `shared` has only files that this layer adds, and plain folders where it has folders.
pub fn Layer.includes(self, shared: Layer) -> Bool {
  every path, entry in shared.entries {
    match entry {
      :file(_) => @entries.get(path) == entry
      :folder => @entries.get(path) is some(own) and own.is_folder()
      :opaque_folder | :deleted => false
    }
  }
}

// Returns what's left of this layer once `shared` is taken out and put on top. It can't go
// underneath, where an opaque folder of this layer would hide it.
pub fn Layer.remainder_under(self, shared: Layer) -> Layer {
  require @includes(shared)
  claim every path: Str {
    over(layer_answer(shared, path), layer_answer(result, path)) == layer_answer(self, path)
  }

  var own = Set<Text>()
  for path, entry in @entries {
    invariant every other, done in @entries {
      _rest.has(other) or own.has(other) or shared.entries.get(other) == done
    }

    if shared.entries.get(path) != entry { own.add(path) }
  }

  remainder = @portion(own)
  prove every path: Str {
    if shared.entries.has(path) { layer_answer(shared, path) == layer_answer(self, path) }
  }

  prove every path: Str {
    if covered(shared, path) { covered(self, path) and not @entries.has(path) }
  }

  prove every path: Str {
    covered(self, path) == (covered(shared, path) or covered(remainder, path))
  }

  remainder
}
