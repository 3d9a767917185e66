// The layer indexes that are in memory, and what a stack of their ids shows.
import ./catalogs { LayerId }
import ./layers { Answer, Layer, layer_answer, over }
import ./stacks { Stack, stack_answer }

pub type Layers = Map<LayerId, Frozen<Layer>>

pub spec fn has_all(layers: Layers, ids: [LayerId]) -> Bool {
  every id in ids { layers.has(id) }
}

// This is `stack_answer` for a stack of ids.
pub spec fn answer(layers: Layers, ids: [LayerId], path: Str) -> Answer {
  top = ids.last() else return :unmentioned
  below = answer(layers, ids[..ids.size - 1], path)
  if layers.get(top) is some(layer) { over(layer_answer(layer, path), below) } else { below }
}

pub fn stack_of(layers: Layers, ids: [LayerId]) -> Stack {
  proved require has_all(layers, ids)
  claim every path: Str { stack_answer(result, path) == answer(layers, ids, path) }

  var stack = Stack()
  for id in ids { stack.push(layers[id]) }

  stack
}

// The layer that decides what a stack shows at `path`.
pub spec fn decider(layers: Layers, ids: [LayerId], path: Str) -> LayerId? {
  claim (result is none) == (answer(layers, ids, path) == :unmentioned)
  claim if result is some(id) {
    ids.has(id) and layers.has(id) and layer_answer(layers[id], path) == answer(layers, ids, path)
  }

  top = ids.last() else return none
  if layers.get(top) is some(layer) and layer_answer(layer, path) != :unmentioned { return top }
  decider(layers, ids[..ids.size - 1], path)
}

pub spec fn shows_file(layers: Layers, ids: [LayerId], path: Str) -> Bool {
  answer(layers, ids, path) is :found(:file(_))
}

// Returns the topmost layer with an entry at `path`. If the stack shows a file there, that's where
// its bytes are.
pub fn holder(layers: Layers, ids: [LayerId], path: Str) -> LayerId? {
  claim if shows_file(layers, ids, path) { result == decider(layers, ids, path) }

  for at, id in reverse ids {
    invariant if shows_file(layers, ids, path) {
      shows_file(layers, ids[..at], path)
        and decider(layers, ids, path) == decider(layers, ids[..at], path)
    }

    if layers[id].entries.has(path) { return id }
  }

  none
}

pub spec fn keeps_layers(was: Layers, now: Layers) -> Bool {
  every id, layer in was { now.has(id) and identical(now[id], layer) }
}

pub proof fn joined(layers: Layers, lower: [LayerId], upper: [LayerId], path: Str) {
  claim answer(layers, lower + upper, path)
    == over(answer(layers, upper, path), answer(layers, lower, path))
  claim decider(layers, lower + upper, path)
    == (decider(layers, upper, path) else decider(layers, lower, path))
}

pub proof fn more_layers_change_nothing(was: Layers, now: Layers, ids: [LayerId], path: Str) {
  require keeps_layers(was, now), has_all(was, ids)
  claim answer(now, ids, path) == answer(was, ids, path)
  claim decider(now, ids, path) == decider(was, ids, path)
}

pub proof fn more_layers_change_no_path(was: Layers, now: Layers, ids: [LayerId]) {
  require keeps_layers(was, now), has_all(was, ids)
  claim every path: Str { answer(now, ids, path) == answer(was, ids, path) }
  claim every path: Str { decider(now, ids, path) == decider(was, ids, path) }
}
