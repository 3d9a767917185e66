// Cuts a new layer down to what it changes in the site beneath it. Seals and squashes both do that.
import ./layers { Entry, Layer, covered }
import ./site_paths { ancestors, is_beneath }
import ./stacks { resolve, shown, shown_with, shows_a_tree }

// Whether `layer` has no file that the site shows already, at the same path and with the same
// bytes.
pub spec fn repeats_no_file(layer: Layer, below: [Frozen<Layer>]) -> Bool {
  every path, entry in layer.entries {
    if entry is :file(content) { shown(below, path) != :file(content) }
  }
}

pub spec fn changes_nothing(layer: Layer, below: [Frozen<Layer>]) -> Bool {
  every path: Str { shown_with(below, layer, path) == shown(below, path) }
}

// Whether the site would look the same without this entry of `layer`, once its children are gone.
spec fn is_redundant(layer: Layer, below: [Frozen<Layer>], path: Str, entry: Entry) -> Bool {
  entry != :opaque_folder
    and entry.answer().node() == if covered(layer, path) { none } else { shown(below, path) }
}

// Leaves out the entries that make no difference on top of `below`: markers with nothing to delete,
// and files and folders that the site has already.
pub fn trim(layer: Layer, below: [Frozen<Layer>]) -> Layer {
  claim every path: Str {
    shown_with(below, result, path) == shown_with(below, layer, path)
  }

  claim repeats_no_file(result, below)
  claim if changes_nothing(result, below) { result.entries.is_empty() }

  opened = open_folders(layer, below)
  var needed = Set<Text>()
  for path, entry in opened.entries {
    invariant every other, done in opened.entries {
      _rest.has(other) or needed.has(other) or is_redundant(opened, below, other, done)
    }

    invariant every other in needed {
      opened.entries.get(other) is some(done) and not is_redundant(opened, below, other, done)
    }

    beneath = if opened.covers(path) { none } else { resolve(below, path) }
    if entry == :opaque_folder or entry.answer().node() != beneath { needed.add(path) }
  }

  trimmed = opened.portion(needed)
  prove every path: Str {
    shown_with(below, trimmed, path) == shown_with(below, opened, path)
  } by {
    trimming_changes_nothing(opened, trimmed, below, path)
  }

  // An unchanged file isn't in an opaque folder, so it's redundant. And an opaque folder loses
  // something, so if the site looks the same there's none, and every entry is redundant.
  prove every path in needed { not is_unchanged_file(opened, below, path) }
  prove if changes_nothing(opened, below) {
    every _, entry in opened.entries { entry != :opaque_folder }
  }

  prove if changes_nothing(opened, below) {
    every path: Str { not needed.has(path) }
  }

  trimmed
}

proof fn trimming_changes_nothing(layer: Layer, trimmed: Layer, below: [Frozen<Layer>], path: Str) {
  require every other, entry in trimmed.entries { layer.entries.get(other) == entry }
  require every other, entry in layer.entries {
    trimmed.entries.has(other) or is_redundant(layer, below, other, entry)
  }

  claim shown_with(below, trimmed, path) == shown_with(below, layer, path)

  prove every folder: Str {
    if is_beneath(path, folder) and shown(below, path) is not none {
      shown(below, folder) == :folder
    }
  } by {
    shows_a_tree(below, path, folder)
  }
}

// Whether `layer` takes `path` out of the site just by covering it.
spec fn is_lost(layer: Layer, below: [Frozen<Layer>], path: Str) -> Bool {
  shown(below, path) is not none and covered(layer, path) and not layer.entries.has(path)
}

fn lost_paths(layer: Layer, below: [Frozen<Layer>]) -> Set<Text> {
  claim every path: Str { result.has(path) == is_lost(layer, below, path) }

  var lost = Set<Text>()
  for at, lower in below {
    invariant every path: Str {
      if lost.has(path) {
        is_lost(layer, below, path)
      } else {
        not is_lost(layer, below, path) or shown(below[..at], path) is none
      }
    }

    for path, _ in lower.entries {
      if layer.covers(path) and not layer.entries.has(path) and resolve(below, path) is not none {
        lost.add(path)
      }
    }
  }

  lost
}

// Whether `path` is a file that `layer` has just as the site does.
spec fn is_unchanged_file(layer: Layer, below: [Frozen<Layer>], path: Str) -> Bool {
  layer.entries.get(path) is some(:file(content)) and shown(below, path) == :file(content)
}

// Whether `folder` loses something, and keeps none of its files.
spec fn is_replaced(layer: Layer, below: [Frozen<Layer>], folder: Str) -> Bool {
  (any path: Str { is_beneath(path, folder) and is_lost(layer, below, path) })
    and not any path: Str {
      is_beneath(path, folder) and is_unchanged_file(layer, below, path)
    }
}

fn replaced_folders(layer: Layer, below: [Frozen<Layer>], lost: Set<Text>) -> Set<Text> {
  proved require every path: Str { lost.has(path) == is_lost(layer, below, path) }
  claim every folder: Str { result.has(folder) == is_replaced(layer, below, folder) }

  var unchanged = Set<Text>()
  for path, entry in layer.entries {
    invariant every other: Str {
      unchanged.has(other) == (not _rest.has(other) and is_unchanged_file(layer, below, other))
    }

    if entry is :file(content) and resolve(below, path) == :file(content) { unchanged.add(path) }
  }

  site_paths.folders_of(lost).difference(site_paths.folders_of(unchanged))
}

// An opaque folder has to hold its own copy of each file that it keeps. So unless it's replaced
// outright, this makes it a plain folder, with a marker for each thing that it loses.
fn open_folders(layer: Layer, below: [Frozen<Layer>]) -> Layer {
  claim every path: Str {
    shown_with(below, result, path) == shown_with(below, layer, path)
  }

  claim every folder, entry in result.entries {
    if entry == :opaque_folder { is_replaced(result, below, folder) }
  }

  if not layer.entries.any((_, entry) => entry == :opaque_folder) { return layer }
  lost = lost_paths(layer, below)
  replaced = replaced_folders(layer, below, lost)

  var entries = copy layer.entries
  for path, entry in layer.entries {
    invariant every other: Str {
      entries.get(other)
        == if _rest.has(other) {
          layer.entries.get(other)
        } else {
          opened_entry(layer, below, other)
        }
    }

    if entry == :opaque_folder and not replaced.has(path) { entries[path] = :folder }
  }

  for path in lost {
    invariant every other: Str {
      entries.get(other)
        == if is_marked(layer, below, other) and not _rest.has(other) {
          :deleted
        } else {
          opened_entry(layer, below, other)
        }
    }

    if ancestors(path).all(folder => entries.get(folder) == :folder) { entries[path] = :deleted }
  }

  opened = Layer.of(entries) else panic("a marker only goes in a folder")
  prove is_opened(layer, below, opened)
  prove every path: Str {
    shown_with(below, opened, path) == shown_with(below, layer, path)
  } by {
    opening_changes_nothing(layer, below, opened, path)
  }

  prove every folder, entry in opened.entries {
    if entry == :opaque_folder { is_replaced(opened, below, folder) }
  } by {
    stays_replaced(layer, below, opened, folder)
  }

  opened
}

// The entry that `open_folders` gives a path, before it adds the markers.
spec fn opened_entry(layer: Layer, below: [Frozen<Layer>], path: Str) -> Entry? {
  entry = layer.entries.get(path)
  if entry == :opaque_folder and not is_replaced(layer, below, path) { :folder } else { entry }
}

// Whether `path` is lost, and nothing above it will say so.
spec fn is_marked(layer: Layer, below: [Frozen<Layer>], path: Str) -> Bool {
  is_lost(layer, below, path) and every folder: Str {
    if is_beneath(path, folder) { opened_entry(layer, below, folder) == :folder }
  }
}

spec fn is_opened(layer: Layer, below: [Frozen<Layer>], opened: Layer) -> Bool {
  every path: Str {
    opened.entries.get(path)
      == if is_marked(layer, below, path) { :deleted } else { opened_entry(layer, below, path) }
  }
}

proof fn opening_changes_nothing(layer: Layer, below: [Frozen<Layer>], opened: Layer, path: Str) {
  require is_opened(layer, below, opened)
  claim shown_with(below, opened, path) == shown_with(below, layer, path)

  // Opening hides nothing new, and all that was lost stays lost.
  site_paths.beneath_is_transitive()
  prove if covered(opened, path) { covered(layer, path) }
  if is_lost(layer, below, path) { stays_lost(layer, below, opened, path) }
}

// The outermost lost path above it gets a marker, unless something covers that one too.
proof fn stays_lost(layer: Layer, below: [Frozen<Layer>], opened: Layer, path: Str) {
  require is_opened(layer, below, opened), is_lost(layer, below, path)
  claim is_marked(layer, below, path) or covered(opened, path)
  decreases path.size

  prove every folder: Str {
    if is_beneath(path, folder) and not layer.entries.has(folder) { covered(opened, path) }
  } by {
    shows_a_tree(below, path, folder)
    stays_lost(layer, below, opened, folder)
  }
}

proof fn stays_replaced(layer: Layer, below: [Frozen<Layer>], opened: Layer, folder: Str) {
  require is_opened(layer, below, opened)
  claim if opened.entries.get(folder) == :opaque_folder { is_replaced(opened, below, folder) }
}
