import ./plain_merge
import ./samples { Sketch, layer, sketched_stack, stack, unpack }

fn merged(base: Str, release: Str, site: Str) -> (Layer, Text) {
  merge = Upgrade.new(stack(base), stack(release)).merge(stack(site))
  (merge.layer, merge.conflicts.keys().sorted().join(" "))
}

test "a site takes just the changes that it lacks" {
  expect merged("a=1 b=1 c=1 d=1", "a=2 b=2 c=1 e=2", "a=1 b=2 c=3 d=1 f=3")
    == (layer("a=2 -d e=2"), "")
  expect merged("a/ a/b/ a/b/c=1 d=1", "a=2 d/ d/e/", "a/ a/b/ a/b/c=1 d=1")
    == (layer("a=2 d/ d/e/"), "")
}

test "a path that both have changed is a conflict" {
  expect merged("a=1 b=1 c=1 e=1", "a=2 b=2 d=2 e=2", "a=3 c=3 d=3 e=1")
    == (layer("e=2"), "a b c d")
}

test "a folder that one has deleted and the other has changed is one conflict" {
  changed = each("a/ a/b/ a/b/c=2 a/d=1", "a/ a/b/ a/d=1", "a/ a/b/ a/b/c=1 a/b/e/ a/d=1")
  gone = each("", "a=3")
  (release, site) = each((changed, gone), (gone, changed))
  expect merged("a/ a/b/ a/b/c=1 a/d=1", release, site) == (Layer.empty(), "a")
}

test "a folder that both have added is merged" {
  expect merged(each("", "a=1"), "a/ a/b=2 a/c=2", "a/ a/c=3 a/d=3") == (layer("a/ a/b=2"), "a/c")
}

test "a change that was undone doesn't count" {
  site = each("a/ a/b=1 | a/ a/c=3 | a/ -a/c", "a/ a/b=1 a/c=3 | a! a/b=1", "a/ a/b=3 | a/ a/b=1")
  expect merged("a/ a/b=1", "", site) == (layer("-a"), "")
}

// They may all have layers in common, and each has its own on top.
test "a merge agrees with the rules as they're worded" (
  common: List<Sketch>,
  tops: [Sketch; 3],
  is_on_base: [Bool; 2],
) {
  base = sketched_stack(common + [tops[0]])
  release = sketched_stack(common + tops[if is_on_base[0] { 0 } else { 1 }..2])
  site =
    (if is_on_base[1] { copy base } else { sketched_stack(common) }) + sketched_stack(tops[2..])
  before = unpack(site)
  (expected, conflicts) = plain_merge.merged(unpack(base), unpack(release), before, :folder)

  merge = Upgrade.new(base, release).merge(site)
  expect unpack(site + [Frozen.of(merge.layer)]) == expected
  expect merge.conflicts.keys().sorted() == conflicts

  // Each entry is a change, or a plain folder that leads to one.
  for path, entry in merge.layer.entries {
    expect before.get(path) != expected.get(path)
      or (entry == :folder and merge.layer.entries.any((other, _) => other.starts_with("{path}/")))
  }
}
