// A layer in two numbers, so that splitting and joining can be tried without building any layers.
// An outline only guides a choice: if it's wrong, space may be wasted, but no site can be altered.
import xxh
import ./catalogs { LayerId }
import ./layers { Entry, Layer }

// Both are sums over the layer's entries, so the outline of a join or a remainder is a sum or a
// difference too. Layers with the same outline are taken for the same layer.
pub data Outline { checksum: u64 = 0, bytes: Int = 0 }

Outline is Ordered

pub fn Outline.plus(self, other: Outline) -> Outline {
  Outline { checksum: @checksum +% other.checksum, bytes: @bytes + other.bytes }
}

pub fn Outline.minus(self, other: Outline) -> Outline {
  Outline { checksum: @checksum -% other.checksum, bytes: @bytes - other.bytes }
}

pub fn sum(outlines: [Outline]) -> Outline {
  var total = Outline {}
  for outline in outlines { total = total.plus(outline) }
  total
}

fn of_entry(path: Str, entry: Entry) -> Outline {
  match entry {
    :file(content) => Outline {
      checksum: xxh.xxh64(path, seed: xxh.xxh64(content.digest)),
      bytes: content.size,
    }
    :folder => Outline { checksum: xxh.xxh64(path, seed: 1) }
    :opaque_folder => Outline { checksum: xxh.xxh64(path, seed: 2) }
    :deleted => Outline { checksum: xxh.xxh64(path, seed: 3) }
  }
}

// A folder that only leads to other entries is left out, since both halves of a split may have it.
pub fn Outline.of(layer: Layer) -> Outline {
  var parents = Set<Str>(), outline = Outline {}
  for path, _ in layer.entries {
    if path.cut_last('/') is (parent, some(_)) { parents.add(parent) }
  }

  for path, entry in layer.entries {
    if entry != :folder or not parents.has(path) { outline = outline.plus(of_entry(path, entry)) }
  }

  outline
}

// The entries of `lower` that `upper` replaces or deletes, apart from plain folders.
fn hidden(lower: Layer, upper: Layer) -> Outline {
  var outline = Outline {}, hides_a_folder = false
  for path, entry in upper.entries {
    below = lower.entries.get(path) else continue
    if entry == :folder and below.is_folder() { continue }
    if below != :folder { outline = outline.plus(of_entry(path, below)) }
    if below.is_folder() { hides_a_folder = true }
  }

  if not hides_a_folder { return outline }
  for path, entry in lower.entries {
    if entry != :folder and not upper.entries.has(path) and upper.covers(path) {
      outline = outline.plus(of_entry(path, entry))
    }
  }

  outline
}

pub type Pair = (Outline, Outline)  // A layer, and the one right on top of it.

// Remembers what has been worked out from real layers.
pub type Outlines {
  pub readonly by_id: Map<LayerId, Outline> = Map(),
  layers: Map<Outline, Frozen<Layer>> = Map(),
  joins: Map<Pair, Outline> = Map(),
}

pub fn Outlines.new() -> Outlines { Outlines {} }

pub fn Outlines.of(edit self, id: LayerId, layer: Frozen<Layer>) -> Outline {
  if @by_id.get(id) is some(known) { return known }
  outline = Outline.of(layer)
  @by_id[id] = outline
  @layers[outline] = layer
  outline
}

// What the upper layer hides in the lower is known only if both are real.
pub fn Outlines.join(edit self, pair: Pair) -> Outline {
  if @joins.get(pair) is some(known) { return known }
  sum = pair.0.plus(pair.1)
  lower = @layers.get(pair.0) else return sum
  upper = @layers.get(pair.1) else return sum
  joined = sum.minus(hidden(lower, upper))
  @joins[pair] = joined
  joined
}
