import ./samples { entries }

test "an entry has to be in a folder of the same layer" {
  expect Layer.of(entries("a! a/b/ a/b/c=1 -a/d")) is not none
  expect Layer.of(entries(each("a/b=1", "a=1 a/b=1", "-a a/b=1", "a/b/ a/b/c=1"))) is none
}
