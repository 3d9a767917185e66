import ./samples { Sketch, layer, sketched_stack, stack, unpack }

test "trimming drops what the layers below make needless, and nothing else" {
  below = stack("a/ a/same=1 a/edited=2 b/ b/same=3 gone=4")
  expect trim(layer("a/ a/same=1 -a/never -never"), below) == Layer.empty()
  expect trim(layer("a/ a/same=1 a/edited=5 -gone new/"), below)
    == layer("a/ a/edited=5 -gone new/")
  expect trim(layer("b! b/same=3 -b/other"), below) == Layer.empty()
  expect trim(layer("a! a/same=1"), below) == layer("a/ -a/edited")
  expect trim(layer("a! a/edited=5"), below) == layer("a! a/edited=5")
  expect trim(layer("a! a/b/"), stack("a/ a/b/")) == Layer.empty()
}

test "a run of layers can be flattened and trimmed" (
  below: List<Sketch>,
  run: List<Sketch>,
  above: List<Sketch>,
) {
  squashed = trim(stacks.flatten(sketched_stack(run)), sketched_stack(below))
  expect unpack(sketched_stack(below) + [Frozen.of(squashed)] + sketched_stack(above))
    == unpack(sketched_stack(below + run + above))
}
