// One layer: the files that it adds, and what it hides in the layers below. This is only the index.
// A file's bytes stay on disk, and are known here by their size and digest.
import ./site_paths { ancestors, is_beneath }

pub type Digest = [u8; 32]  // SHA-256
pub data Content { digest: Digest, size: Size }

pub type Entry =
  | file(Content)
  | folder         // Its children are merged with those that the layers below have there.
  | opaque_folder  // It hides everything that the layers below have beneath it.
  | deleted

pub type Entries = Map<Text, Entry>

// What a site shows at a path.
pub type Node = file(Content) | folder

// What a layer says about a path. If it's `unmentioned`, the layers below decide.
pub type Answer = found(Node) | hidden | unmentioned

pub table Entry.answer(self) -> Answer {
  :file(content)            => :found(:file(content))
  :folder or :opaque_folder => :found(:folder)
  :deleted                  => :hidden
}

pub fn Entry.is_folder(self) -> Bool { self is :folder | :opaque_folder }

// Every entry is in a folder that the same layer has.
pub spec fn is_tree(entries: Entries) -> Bool {
  every path: Str, folder: Str {
    if entries.has(path) and is_beneath(path, folder) {
      entries.get(folder) is some(entry) and entry.is_folder()
    }
  }
}

pub type Layer { pub readonly entries: Entries }
  claim is_tree(@entries)

pub fn Layer.empty() -> Layer { Layer { entries: Map() } }

// Returns none if an entry isn't in a folder.
pub fn Layer.of(take entries: Entries) -> Layer? {
  claim (result is not none) == is_tree(old entries)
  claim if result is some(layer) { identical(layer.entries, old entries) }

  for path, _ in entries {
    for folder in ancestors(path) {
      if not (entries.get(folder) is some(entry) and entry.is_folder()) { return none }
    }
  }

  Layer { entries }
}

// A file, a deletion marker or an opaque folder covers all that's beneath it in the layers below.
pub spec fn covered(layer: Layer, path: Str) -> Bool {
  any folder: Str {
    is_beneath(path, folder) and layer.entries.get(folder) is some(entry) and entry != :folder
  }
}

pub fn Layer.covers(self, path: Str) -> Bool {
  claim result == covered(self, path)

  ancestors(path).any(folder => @entries.get(folder) is some(entry) and entry != :folder)
}

pub spec fn layer_answer(layer: Layer, path: Str) -> Answer {
  if layer.entries.get(path) is some(entry) { return entry.answer() }
  if covered(layer, path) { :hidden } else { :unmentioned }
}

pub fn Layer.look_up(self, path: Str) -> Answer {
  claim result == layer_answer(self, path)

  if @entries.get(path) is some(entry) { return entry.answer() }
  if @covers(path) { :hidden } else { :unmentioned }
}
