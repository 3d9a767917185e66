import ./layer_files
import ./samples { Sketch, layer, sketched_layer }

fn joined(lower: Layer, upper: Layer) -> Outline {
  var known = Outlines.new()
  below = known.of(layer_files.id_of(lower), Frozen.of(lower))
  above = known.of(layer_files.id_of(upper), Frozen.of(upper))
  known.join((below, above))
}

test "layers have the same outline just if they're the same" (one: Sketch, other: Sketch) {
  (first, second) = (sketched_layer(one), sketched_layer(other))
  expect (Outline.of(first) == Outline.of(second)) == (first.entries == second.entries)
  expect Outline.of(first).bytes == first.file_bytes()
}

test "a split layer's outline is the sum of its pieces'" (
  sketch: Sketch,
  moved: List<samples.Place>,
) {
  whole = sketched_layer(sketch)
  shared = Layer.holding(whole.entries.filter((path, entry) => {
    entry is :file(_) and moved.any(place => place.path == path)
  }))

  expect Outline.of(whole.remainder_under(shared)) == Outline.of(whole).minus(Outline.of(shared))
}

test "a join's outline has the size of the merged layer" (one: Sketch, other: Sketch) {
  (lower, upper) = (sketched_layer(one), sketched_layer(other))
  expect joined(lower, upper).bytes == upper.merged_over(lower).file_bytes()
}

test "a join is recognized in a layer that has its files" {
  expect joined(layer("a/ a/x=1 a/y=1"), layer("a/ a/y=22 b=3"))
    == Outline.of(layer("a/ a/x=1 a/y=22 b=3"))
}
