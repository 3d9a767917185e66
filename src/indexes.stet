// The layer indexes that are in memory, and what a stack of their ids shows.
import ./catalogs { LayerId }
import ./layers { Answer, Layer, layer_answer, over }
import ./stacks { Stack, stack_answer }

pub type Layers = Map<LayerId, Frozen<Layer>>

pub spec fn has_all(layers: Layers, ids: [LayerId]) -> Bool {
  every id in ids { layers.has(id) }
}

// This is `stack_answer` for a stack of ids.
pub spec fn answer(layers: Layers, ids: [LayerId], path: Str) -> Answer {
  top = ids.last() else return :unmentioned
  below = answer(layers, ids[..ids.size - 1], path)
  if layers.get(top) is some(layer) { over(layer_answer(layer, path), below) } else { below }
}

pub fn stack_of(layers: Layers, ids: [LayerId]) -> Stack {
  proved require has_all(layers, ids)
  claim every path: Str { stack_answer(result, path) == answer(layers, ids, path) }

  var stack = Stack()
  for id in ids { stack.push(layers[id]) }

  stack
}

// Returns the topmost layer with an entry at `path`. If the stack shows a file there, that's where
// its bytes are.
pub fn holder(layers: Layers, ids: [LayerId], path: Str) -> LayerId? {
  ids.last_where(id => layers[id].entries.has(path))
}

pub spec fn keeps_layers(was: Layers, now: Layers) -> Bool {
  every id, layer in was { now.has(id) and identical(now[id], layer) }
}

pub proof fn joined(layers: Layers, lower: [LayerId], upper: [LayerId], path: Str) {
  claim answer(layers, lower + upper, path)
    == over(answer(layers, upper, path), answer(layers, lower, path))
}

pub proof fn more_layers_change_nothing(was: Layers, now: Layers, ids: [LayerId], path: Str) {
  require keeps_layers(was, now), has_all(was, ids)
  claim answer(now, ids, path) == answer(was, ids, path)
}

pub proof fn more_layers_change_no_path(was: Layers, now: Layers, ids: [LayerId]) {
  require keeps_layers(was, now), has_all(was, ids)
  claim every path: Str { answer(now, ids, path) == answer(was, ids, path) }
}
