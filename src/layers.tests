import ./samples { entries, layer }

test "an entry has to be in a folder of the same layer" {
  expect Layer.of(entries("a! a/b/ a/b/c=1 -a/d")) is not none
  expect Layer.of(entries(each("a/b=1", "a=1 a/b=1", "-a a/b=1", "a/b/ a/b/c=1"))) is none
}

test "only a layer's own files can be shared" {
  whole = layer("a! a/b=1 -c")
  expect whole.includes(layer("a/ a/b=1"))
  expect not whole.includes(layer(each("a/ a/b=2", "a! a/b=1", "-c", "c/", "d=1")))
}
