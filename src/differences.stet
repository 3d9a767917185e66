// Compares two stacks. The time that takes goes by the layers that they don't have in common, so
// it's quick for a site and its release, however large the template is.
import ./catalogs { LayerId }
import ./indexes { Layers, answer, decider, has_all, shows_file, stack_of }
import ./layers { Layer, layer_answer }
import ./site_paths { is_beneath }
import ./stacks { resolve, shown }

pub data Difference {
  changed: Set<Text> = Set(),     // The paths at which the second stack shows something else.
  holders: Set<LayerId> = Set(),  // Its layers that show a file which the first had from another.
}

// If `now` shows a file at `path`, it's in the layer that it `was` in, or else in one of `holders`.
pub spec fn has_known_holder(
  layers: Layers,
  was: [LayerId],
  now: [LayerId],
  holders: Set<LayerId>,
  path: Str,
) -> Bool {
  if shows_file(layers, now, path) and decider(layers, now, path) is some(id) {
    holders.has(id) or decider(layers, was, path) == id
  } else {
    true
  }
}

pub fn between(layers: Layers, was: [LayerId], now: [LayerId]) -> Difference {
  require every id in was { layers.has(id) }, every id in now { layers.has(id) }
  claim every path: Str {
    result.changed.has(path)
      == (answer(layers, was, path).node() != answer(layers, now, path).node())
  }

  claim every path: Str {
    result.changed.has(path) or has_known_holder(layers, was, now, result.holders, path)
  }

  (before, after) = (stack_of(layers, was), stack_of(layers, now))
  paths = paths_in_question(layers, was, now)
  var difference = Difference {}
  for path in paths {
    invariant every other: Str {
      difference.changed.has(other)
        == (paths.has(other)
          and not _rest.has(other)
          and answer(layers, was, other).node() != answer(layers, now, other).node())
    }

    invariant every other in paths {
      _rest.has(other)
        or difference.changed.has(other)
        or has_known_holder(layers, was, now, difference.holders, other)
    }

    node = resolve(after, path)
    if node != resolve(before, path) {
      difference.changed.add(path)
    } else if node is some(:file(_))
        and indexes.holder(layers, now, path) is some(id)
        and indexes.holder(layers, was, path) != id {
      difference.holders.add(id)
    }
  }

  difference
}

// At any other path, the same layer decides for both stacks, or neither shows anything.
fn paths_in_question(layers: Layers, was: [LayerId], now: [LayerId]) -> Set<Text> {
  proved require has_all(layers, was), has_all(layers, now)
  claim every path: Str {
    result.has(path)
      or decider(layers, was, path) == decider(layers, now, path)
      or (answer(layers, was, path).node() is none and answer(layers, now, path).node() is none)
  }

  var paths = Set<Text>(), covers = Set<Text>()
  odd = unmatched(layers, was, now)
  for id in odd {
    invariant every done in odd { _rest.has(done) or is_gathered(layers[done], paths, covers) }

    gather(layers[id], edit paths, edit covers)
  }

  hidden =
    covered_paths(stack_of(layers, was), covers).union(covered_paths(stack_of(layers, now), covers))
  paths.union(hidden)
}

spec fn is_gathered(layer: Layer, paths: Set<Text>, covers: Set<Text>) -> Bool {
  every path, entry in layer.entries { paths.has(path) and (entry == :folder or covers.has(path)) }
}

// Adds the paths that a layer has, and those of them that cover whatever is beneath.
fn gather(layer: Layer, edit paths: Set<Text>, edit covers: Set<Text>) {
  claim is_gathered(layer, paths, covers)
  claim paths.has_all(old paths) and covers.has_all(old covers)

  for path, entry in layer.entries {
    paths.add(path)
    if entry != :folder { covers.add(path) }
  }
}

// Most covers are files with nothing beneath them, and then the stack needn't be searched.
fn covered_paths(stack: [Frozen<Layer>], covers: Set<Text>) -> Set<Text> {
  claim every path: Str, cover: Str {
    if covers.has(cover) and is_beneath(path, cover) and shown(stack, path) is not none {
      result.has(path)
    }
  }

  var folders = Set<Text>()
  for path in covers {
    invariant every done in covers {
      _rest.has(done) or folders.has(done) or shown(stack, done) != :folder
    }

    if resolve(stack, path) == :folder { folders.add(path) }
  }

  prove every path: Str, cover: Str {
    if covers.has(cover) and is_beneath(path, cover) and shown(stack, path) is not none {
      folders.has(cover)
    }
  } by {
    stacks.shows_a_tree(stack, path, cover)
  }

  stacks.shown_beneath(stack, folders)
}

// Returns layers without which the two stacks would be the same. Of two that both stacks have in
// opposite orders, it takes the smaller.
fn unmatched(layers: Layers, was: [LayerId], now: [LayerId]) -> Set<LayerId> {
  proved require has_all(layers, was), has_all(layers, now)
  claim every id in result { layers.has(id) }
  claim every path: Str {
    decider(layers, was, path) == decider(layers, now, path)
      or any id in result { layer_answer(layers[id], path) != :unmentioned }
  }

  var odd = Set<LayerId>(), was_left = was.size, now_left = now.size
  while was_left > 0 and now_left > 0 {
    invariant 0 <= was_left <= was.size and 0 <= now_left <= now.size
    invariant every id in odd { layers.has(id) }
    invariant every path: Str {
      decider(layers, was, path) == decider(layers, now, path)
        or decider(layers, was[..was_left], path) != decider(layers, now[..now_left], path)
        or any id in odd { layer_answer(layers[id], path) != :unmentioned }
    }

    (one, other) = (was[was_left - 1], now[now_left - 1])
    if one == other {
      was_left -= 1
      now_left -= 1
    } else if (now[..now_left].has(one), layers[one].entries.size)
        < (was[..was_left].has(other), layers[other].entries.size) {
      odd.add(one)
      was_left -= 1
    } else {
      odd.add(other)
      now_left -= 1
    }
  }

  odd.extend(was[..was_left])
  odd.extend(now[..now_left])
  odd
}
