// A stack of layers, with the bottom one first, and the site that it shows.
import ./layers { Answer, Layer, Node, layer_answer, over }
import ./site_paths { is_beneath }

pub type Stack = List<Frozen<Layer>>

// The topmost layer that mentions a path decides.
pub spec fn stack_answer(stack: [Frozen<Layer>], path: Str) -> Answer {
  top = stack.last() else return :unmentioned
  over(layer_answer(top, path), stack_answer(stack[..stack.size - 1], path))
}

pub spec fn shown(stack: [Frozen<Layer>], path: Str) -> Node? { stack_answer(stack, path).node() }

// What the site shows once `layer` is put on top of `stack`.
pub spec fn shown_with(stack: [Frozen<Layer>], layer: Layer, path: Str) -> Node? {
  over(layer_answer(layer, path), stack_answer(stack, path)).node()
}

pub fn resolve(stack: [Frozen<Layer>], path: Str) -> Node? {
  claim result == shown(stack, path)

  for at, layer in reverse stack {
    invariant stack_answer(stack, path) == stack_answer(stack[..at], path)

    match layer.look_up(path) {
      :found(node) => return node
      :hidden => return none
      :unmentioned => {}
    }
  }

  none
}

// Returns one layer that can stand for all of `stack`, whatever is above or below it.
pub fn flatten(stack: [Frozen<Layer>]) -> Layer {
  claim every path: Str { layer_answer(result, path) == stack_answer(stack, path) }

  var merged = Layer.empty()
  for at, layer in reverse stack {
    invariant every path: Str {
      stack_answer(stack, path) == over(layer_answer(merged, path), stack_answer(stack[..at], path))
    }

    merged = merged.merged_over(layer)
  }

  merged
}

// Returns all that the site shows, by its path.
pub fn view(stack: [Frozen<Layer>]) -> Map<Text, Node> {
  claim every path: Str { result.get(path) == shown(stack, path) }

  var nodes = Map<Text, Node>()
  flat = flatten(stack)
  for path, entry in flat.entries {
    if entry.answer().node() is some(node) { nodes[path] = node }
  }

  nodes
}

// Returns what the site shows in `folder`, and with `is_recursive` in the folders beneath it too.
pub fn list(stack: [Frozen<Layer>], folder: Str, is_recursive: Bool) -> Map<Text, Node> {
  claim every path: Str {
    result.get(path)
      == if site_paths.is_in(path, folder, is_recursive) { shown(stack, path) } else { none }
  }

  view(stack).filter((path, _) => site_paths.is_in(path, folder, is_recursive))
}

pub proof fn upper_layers_decide(lower: [Frozen<Layer>], upper: [Frozen<Layer>], path: Str) {
  claim stack_answer(lower + upper, path)
    == over(stack_answer(upper, path), stack_answer(lower, path))
}

// Whatever a site shows is in a folder that it shows.
pub proof fn shows_a_tree(stack: [Frozen<Layer>], path: Str, folder: Str) {
  require is_beneath(path, folder)
  claim if shown(stack, path) is not none { shown(stack, folder) == :folder }

  site_paths.beneath_is_transitive()
  if stack.size > 0 { shows_a_tree(stack[..stack.size - 1], path, folder) }
}

// Once a folder is gone, no later layers can bring its children back. All that the site shows
// beneath it is what those layers have themselves.
pub proof fn old_children_stay_gone(
  stack: [Frozen<Layer>],
  later: [Frozen<Layer>],
  folder: Str,
  child: Str,
) {
  require shown(stack, folder) != :folder, is_beneath(child, folder)
  claim shown(stack + later, child) == shown(later, child)

  shows_a_tree(stack, child, folder)

  // The old stack shows nothing at `child`, so only the later layers can.
  upper_layers_decide(stack, later, child)
}

spec fn is_shown_beneath(site: [Frozen<Layer>], folders: Set<Text>, path: Str) -> Bool {
  shown(site, path) is not none and any folder in folders { is_beneath(path, folder) }
}

pub fn shown_beneath(site: [Frozen<Layer>], folders: Set<Text>) -> Set<Text> {
  claim every path: Str { result.has(path) == is_shown_beneath(site, folders, path) }

  var found = Set<Text>()
  if folders.is_empty() { return found }
  for at, layer in site {
    invariant every path: Str {
      if found.has(path) {
        is_shown_beneath(site, folders, path)
      } else {
        not is_shown_beneath(site, folders, path) or shown(site[..at], path) is none
      }
    }

    spec before = found
    for path, _ in layer.entries {
      invariant every other: Str {
        found.has(other)
          == (before.has(other)
            or (layer.entries.has(other)
              and not _rest.has(other)
              and is_shown_beneath(site, folders, other)))
      }

      if site_paths.is_beneath_any(path, folders) and resolve(site, path) is not none {
        found.add(path)
      }
    }
  }

  found
}
