// A stack of layers, with the bottom one first, and the site that it shows.
import ./layers { Answer, Layer, Node, layer_answer }
import ./site_paths { is_beneath }

pub type Stack = List<Frozen<Layer>>

// The topmost layer that mentions a path decides.
pub spec fn stack_answer(stack: [Frozen<Layer>], path: Str) -> Answer {
  top = stack.last() else return :unmentioned
  answer = layer_answer(top, path)
  if answer == :unmentioned { stack_answer(stack[..stack.size - 1], path) } else { answer }
}

pub spec fn shown(stack: [Frozen<Layer>], path: Str) -> Node? {
  if stack_answer(stack, path) is :found(node) { node } else { none }
}

pub fn resolve(stack: [Frozen<Layer>], path: Str) -> Node? {
  claim result == shown(stack, path)

  for at, layer in reverse stack {
    invariant stack_answer(stack, path) == stack_answer(stack[..at], path)

    match layer.look_up(path) {
      :found(node) => return node
      :hidden => return none
      :unmentioned => {}
    }
  }

  none
}

pub proof fn upper_layers_decide(lower: [Frozen<Layer>], upper: [Frozen<Layer>], path: Str) {
  claim stack_answer(lower + upper, path)
    == if stack_answer(upper, path) == :unmentioned {
      stack_answer(lower, path)
    } else {
      stack_answer(upper, path)
    }
}

// Whatever a site shows is in a folder that it shows.
pub proof fn shows_a_tree(stack: [Frozen<Layer>], path: Str, folder: Str) {
  require is_beneath(path, folder)
  claim if shown(stack, path) is not none { shown(stack, folder) == :folder }

  site_paths.beneath_is_transitive()
  if stack.size > 0 { shows_a_tree(stack[..stack.size - 1], path, folder) }
}

// Once a folder is gone, no later layers can bring its children back. All that the site shows
// beneath it is what those layers have themselves.
pub proof fn old_children_stay_gone(
  stack: [Frozen<Layer>],
  later: [Frozen<Layer>],
  folder: Str,
  child: Str,
) {
  require shown(stack, folder) != :folder, is_beneath(child, folder)
  claim shown(stack + later, child) == shown(later, child)

  shows_a_tree(stack, child, folder)
  upper_layers_decide(stack, later, child)
}
