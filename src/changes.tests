import ./samples { Place, Sketch, layer, sketched_layer, sketched_stack, stack, unpack }

fn sealed(deletions: Str, additions: Str) -> Layer {
  Changes {
    deletions: Set.of(deletions.words().map(word => copy word.trim_chars("/"))),
    additions: layer(additions),
  }.layer_for(stack("a/ a/b/ a/b/c=1 a/d=2 e=3"))
}

test "a layer has only what changed" {
  expect sealed("a/d", "e=3 f=4") == layer("a/ -a/d f=4")
  expect sealed("a/b/c a a/d", "") == layer("-a")
  expect sealed("e", "a/ a/d=2 e=3") == Layer.empty()
}

test "a folder that's deleted and added in one change is opaque if it keeps no file" {
  expect sealed("a", "a/ a/b/ a/d=5") == layer("a! a/b/ a/d=5")
  expect sealed("a", "a/") == layer("a!")
}

test "a folder that keeps a file has a marker for each thing that it loses" {
  expect sealed("a", "a/ a/d=2") == layer("a/ -a/b")
  expect sealed("a", "a/ a/b/ a/d=2") == layer("a/ a/b/ -a/b/c")
  expect sealed("a", "a/ a/b=4 a/d=2") == layer("a/ a/b=4")
  expect sealed("a", "a/ a/b/ a/b/c=1 a/d/") == layer("a/ a/d/")
  expect sealed("a", "a/ a/b/ a/b/c=1 a/d=2") == Layer.empty()
}

test "a file and a folder replace each other only after a deletion" {
  expect sealed("", "a=1") fails Conflict.wrong_kind("a")
  expect sealed("", "e/") fails Conflict.wrong_kind("e")
  expect sealed("a e", "a=1 e/") == layer("a=1 e/")
}

test "what isn't there can't be deleted" {
  expect sealed("e/f", "") fails Conflict.nothing_to_delete("e/f")
}

test "deleting the top folder leaves just the additions" {
  expect sealed("/", "") == layer("-a -e")
  expect sealed("/ a/d", "a=1 e=3") == layer("a=1")
  expect sealed("/ f", "") fails Conflict.nothing_to_delete("f")
  expect Changes { deletions: Set.of([""]), additions: Layer.empty() }.layer_for([])
    == Layer.empty()
}

test "changes act as they would on a plain folder" (
  sketches: List<Sketch>,
  targets: List<Place>,
  upload: Sketch,
) {
  site = sketched_stack(sketches)
  before = unpack(site)
  var expected = copy before
  deletions = Set.of(targets.map(place => copy place.path).filter(path => expected.has(path)))
  for target in deletions {
    expected.retain((path, _) => path != target and not path.starts_with("{target}/"))
  }

  additions = sketched_layer(upload.filter(((_, kind)) => kind is :short | :long | :folder))
  changes = Changes { deletions, additions }
  for path, node in unpack([Frozen.of(additions)]) {
    if expected.put(path, node) is some(was) and (was == :folder) != (node == :folder) {
      expect changes.layer_for(site) fails Conflict.wrong_kind(_)
      return
    }
  }

  top = changes.layer_for(site)
  expect unpack(site + [Frozen.of(top)]) == expected
  expect top.entries.is_empty() == (expected == before)
  expect Set.of(top.entries.filter((_, entry) => entry is :file(_)).keys())
    == Set.of(expected.filter((path, node) => node != :folder and before.get(path) != node).keys())
}
