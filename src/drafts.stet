// Chooses how sites that a shared layer has taken past the depth limit come back within it. Unlike
// a squash, that has to spare the shared layer, which often lies between two of a site's own.
import ./outlines { Outline, Outlines, Pair }
import ./squashing { Depth }

// Layers are given by their positions in the stack.
pub type Step =
  | join(Size)             // Squash this and the next, as other sites may too.
  | keep_only(List<Size>)  // Replace the other layers with one on top.

// What keeps a layer in use.
pub data Demand {
  stack_count: Int = 0,      // Sites with just the same layers are treated alike, as one stack.
  is_lasting: Bool = false,  // Whether it would stay in use if every site gave it up.
}

pub type Demands = Map<Outline, Demand>

// Has one stack give up some layers, and take others.
pub fn trade(edit demands: Demands, given_up: [Outline], taken: [Outline]) {
  for layer in given_up { demands[layer].stack_count -= 1 }
  for layer in taken { demands.get_or_insert(layer, Demand {}).stack_count += 1 }
}

// A stack in which room is being made.
pub data Draft {
  layers: List<Outline>,
  shared: Outline,                 // The layer that has the files which it needs the room for.
  steps: List<(Size, Step)> = [],  // Those that it has taken, each with its depth before that.
}

// Brings each draft down to `max_depth` layers, with as few copies as it can find. One gets a copy
// of its shared layer to itself only if nothing else will do.
pub fn make_room(
  edit drafts: [Draft],
  max_depth: Depth,
  edit demands: Demands,
  edit known: Outlines,
) {
  for edit draft in drafts {
    if draft.layers.size > max_depth { draft.gather_own_layers(edit demands) }
  }

  var deep: List<Size> = List.filled_by(drafts.size, number => number)
  loop {
    deep.retain(number => drafts[number].layers.size > max_depth)
    if deep.is_empty() { return }
    shorten(edit drafts, deep, edit demands, edit known)
  }
}

// Replaces the layers that are a site's alone with one on top. That copies nothing, brings the rest
// next to each other, and lets the site's later changes be squashed with it.
fn Draft.gather_own_layers(edit self, edit demands: Demands) {
  var kept = List<Size>(), own = List<Outline>()
  for at, layer in @layers {
    // If a stack has a layer twice, the lower one shows nothing.
    if @layers[at + 1..].has(layer) { continue }
    demand = demands[layer]
    if layer == @shared
        or demand.is_lasting
        or demand.stack_count > @layers.count(other => other == layer) {
      kept.push(at)
    } else {
      own.push(layer)
    }
  }

  is_gathered =
    kept.size + own.size == @layers.size and own == @layers[kept.size..] and own.size < 2
  if not is_gathered { @keep_only(kept, own, edit demands) }
}

fn Draft.keep_only(edit self, take kept: List<Size>, others: [Outline], edit demands: Demands) {
  var layers = kept.map(at => @layers[at])
  if not others.is_empty() { layers.push(outlines.sum(others)) }
  if others.has(@shared) { @shared = outlines.sum(others) }
  trade(edit demands, @layers, layers)
  @steps.push((@layers.size, :keep_only(kept)))
  @layers = layers
}

fn Draft.join(edit self, at: Size, joined: Outline, edit demands: Demands) {
  if @layers[at..at + 2].has(@shared) { @shared = joined }
  trade(edit demands, @layers[at..at + 2], [joined])
  @steps.push((@layers.size, :join(at)))
  @layers[at] = joined
  _ = @layers.remove(at + 1)
}

// A pair of layers that some of the deep drafts have.
data Join {
  pair: Pair,
  joined: Outline,
  joiners: Int = 0,
  added_bytes: Int = 0,  // If they all join it.
  is_deserted: Bool = false,
}

// Leaves some of the `deep` drafts with fewer layers. One waits if it counted on others to bear the
// cost of a join, and they have a better step. Nobody deserts the cheapest of all.
fn shorten(edit drafts: [Draft], deep: [Size], edit demands: Demands, edit known: Outlines) {
  var pairs = Set<Pair>()
  options: List<List<Size>> = deep.map(number => {
    layers = drafts[number].layers
    List.filled_by(layers.size - 1, at => {
      pair = (layers[at], layers[at + 1])
      pairs.position(pair) else {
        pairs.add(pair)
        pairs.size - 1
      }
    })
  })

  var joins = pairs.map(pair => Join { pair, joined: known.join(pair) })
  for numbers in options {
    for number in numbers { joins[number].joiners += 1 }
  }

  for edit join in joins {
    new_bytes = if is_in_use(demands, join.joined) { 0 } else { join.joined.bytes }
    join.added_bytes = new_bytes - freed_bytes(demands, [join.pair.0, join.pair.1], join.joiners)
  }

  steps =
    List.filled_by(deep.size, at => drafts[deep[at]].cheapest_step(options[at], joins, demands))
  for at, numbers in options {
    chosen = if steps[at] is :join(position) { numbers[position] } else { none }
    for number in numbers {
      if number != chosen { joins[number].is_deserted = true }
    }
  }

  for at, step in steps {
    edit draft = drafts[deep[at]]
    match step {
      :join(position) => {
        join = joins[options[at][position]]
        if not join.is_deserted { draft.join(position, join.joined, edit demands) }
      }
      :keep_only(kept) => {
        others = positions(draft.layers).filter(other => not kept.has(other))
        draft.keep_only(kept, others.map(other => draft.layers[other]), edit demands)
      }
    }
  }
}

fn positions(layers: [Outline]) -> List<Size> { List.filled_by(layers.size, at => at) }

pub fn is_in_use(demands: Demands, layer: Outline) -> Bool {
  demands.get(layer) is some(demand) and (demand.stack_count > 0 or demand.is_lasting)
}

// What goes out of use if this many stacks give up `layers`.
fn freed_bytes(demands: Demands, layers: [Outline], leavers: Int) -> Int {
  layers.sum(layer => {
    demand = demands[layer]
    if demand.is_lasting or demand.stack_count > leavers { 0 } else { layer.bytes }
  })
}

// Whether a step undoes the sharing, and the new space that one stack is to blame for.
type Cost = (Bool, F64)

fn Draft.cost(self, replaced: [Outline], added_bytes: Int, joiners: Int) -> Cost {
  (joiners == 1 and added_bytes > 0 and replaced.has(@shared), F64(added_bytes) / F64(joiners))
}

fn Draft.cost_alone(self, replaced: [Outline], demands: Demands) -> Cost {
  @cost(replaced, outlines.sum(replaced).bytes - freed_bytes(demands, replaced, 1), 1)
}

// `options` has the number of each of its pairs among `joins`.
fn Draft.cheapest_step(self, options: [Size], joins: [Join], demands: Demands) -> Step {
  // Ties go by the layers' outlines, so that all sites agree.
  costs = options.map(number => {
    join = joins[number]
    (@cost([join.pair.0, join.pair.1], join.added_bytes, join.joiners), join.pair)
  })

  best = costs.find_min_by(cost => cost) else panic("a deep site has at least two layers")
  alone = @layers.map(layer => @cost_alone([layer], demands))
  by_cost = positions(@layers).sorted_by(at => alone[at])
  if costs[best].0 <= @cost_alone([@layers[by_cost[0]], @layers[by_cost[1]]], demands) {
    return :join(best)
  }

  :keep_only(by_cost[2..].sorted())
}
