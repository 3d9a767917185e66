// Compares two stacks. The time that takes goes by the layers that they don't have in common, so
// it's quick for a site and its release, however large the template is.
import ./catalogs { LayerId }
import ./indexes { Layers, answer, decider, has_all, shows_file, stack_of }
import ./layers { Layer, layer_answer }
import ./stacks { resolve }

pub data Difference {
  changed: Set<Text> = Set(),     // The paths at which the second stack shows something else.
  holders: Set<LayerId> = Set(),  // Its layers that show a file which the first had from another.
}

pub fn between(layers: Layers, was: [LayerId], now: [LayerId]) -> Difference {
  proved require has_all(layers, was), has_all(layers, now)
  claim every path: Str {
    result.changed.has(path)
      == (answer(layers, was, path).node() != answer(layers, now, path).node())
  }

  claim every path: Str {
    if not result.changed.has(path)
        and shows_file(layers, now, path)
        and decider(layers, now, path) is some(id) {
      result.holders.has(id) or decider(layers, was, path) == id
    }
  }

  (before, after) = (stack_of(layers, was), stack_of(layers, now))
  paths = paths_in_question(layers, was, now)
  var difference = Difference {}
  for path in paths {
    node = resolve(after, path)
    if node != resolve(before, path) {
      difference.changed.add(path)
    } else if node is some(:file(_))
        and indexes.holder(layers, now, path) is some(id)
        and indexes.holder(layers, was, path) != id {
      difference.holders.add(id)
    }
  }

  difference
}

// At any other path, the same layer decides for both stacks, or neither shows anything.
fn paths_in_question(layers: Layers, was: [LayerId], now: [LayerId]) -> Set<Text> {
  proved require has_all(layers, was), has_all(layers, now)
  claim every path: Str {
    result.has(path)
      or decider(layers, was, path) == decider(layers, now, path)
      or (answer(layers, was, path).node() is none and answer(layers, now, path).node() is none)
  }

  var paths = Set<Text>(), covers = Set<Text>()
  for id in unmatched(layers, was, now) {
    for path, entry in layers[id].entries {
      paths.add(path)
      if entry != :folder { covers.add(path) }
    }
  }

  paths.add_all(covered_paths(stack_of(layers, was), covers))
  paths.add_all(covered_paths(stack_of(layers, now), covers))
  paths
}

// Most covers are files with nothing beneath them, and then the stack needn't be searched.
fn covered_paths(stack: [Frozen<Layer>], covers: Set<Text>) -> Set<Text> {
  stacks.shown_beneath(stack, covers.filter(path => resolve(stack, path) == :folder))
}

// Returns layers without which the two stacks would be the same. Of two that both stacks have in
// opposite orders, it takes the smaller.
fn unmatched(layers: Layers, was: [LayerId], now: [LayerId]) -> Set<LayerId> {
  proved require has_all(layers, was), has_all(layers, now)
  claim every id in result { layers.has(id) }
  claim every path: Str {
    decider(layers, was, path) == decider(layers, now, path)
      or any id in result { layer_answer(layers[id], path) != :unmentioned }
  }

  var odd = Set<LayerId>(), was_left = was.size, now_left = now.size
  while was_left > 0 and now_left > 0 {
    (one, other) = (was[was_left - 1], now[now_left - 1])
    if one == other {
      was_left -= 1
      now_left -= 1
    } else if (now[..now_left].has(one), layers[one].entries.size)
        < (was[..was_left].has(other), layers[other].entries.size) {
      odd.add(one)
      was_left -= 1
    } else {
      odd.add(other)
      now_left -= 1
    }
  }

  odd.extend(was[..was_left])
  odd.extend(now[..now_left])
  odd
}
