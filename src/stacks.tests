import ./samples { Place, Sketch, content, layer, sketched_stack, stack, unpack }

test "the topmost layer that has a file decides what it holds" {
  site = stack("a/ a/x=old a/y=kept | a/ a/x=new")
  expect resolve(site, "a/x") == :file(content("new"))
  expect resolve(site, "a/y") == :file(content("kept"))
  expect resolve(site, "a") == :folder and resolve(site, "a/z") is none
}

test "a marker, an opaque folder and a file each hide all that's beneath them" {
  site = stack("a/ a/b/ a/b/c=1 ab=2 | {each("-a", "a!", "a=file")}")
  expect resolve(site, "a/b") is none and resolve(site, "a/b/c") is none
  expect resolve(site, "ab") == :file(content("2"))
}

test "a folder that's deleted and created again doesn't show its old children" {
  site = stack("a/ a/old=1 | {each("-a", "a=file")} | a/ a/new=2")
  expect resolve(site, "a/old") is none and resolve(site, "a/new") == :file(content("2"))
}

test "resolving a path agrees with unpacking the layers" (sketches: List<Sketch>) {
  site = sketched_stack(sketches)
  unpacked = unpack(site)
  for place in Place.all { expect resolve(site, place.path) == unpacked.get(place.path) }
}

test "a flattened layer keeps hiding what its layers hid" {
  expect flatten(stack("-a | a/ a/new=1")) == layer("a! a/new=1")
  expect flatten(stack("a=file | a/")) == layer("a!")
  expect flatten(stack("a! a/x=1 | a/ a/y=2")) == layer("a! a/x=1 a/y=2")
  expect flatten(stack("a/ a/x=1 | -a")) == layer("-a")
}

test "a listing merges a folder's layers" {
  site = stack("a/ a/x=1 a/y=2 ab=3 | a/ -a/x a/z/ a/z/deep=4")
  expect list(site, "", false).keys().sorted() == ["a", "ab"]
  expect list(site, "a", false).keys().sorted() == ["a/y", "a/z"]
  expect list(site, "a", true).keys().sorted() == ["a/y", "a/z", "a/z/deep"]
}

test "listings agree with unpacking the layers" (sketches: List<Sketch>, folder: Place) {
  site = sketched_stack(sketches)
  beneath = unpack(site).filter((path, _) => path.starts_with("{folder.path}/"))
  children = beneath.filter((path, _) => path.count("/") == folder.path.count("/") + 1)
  expect list(site, "", true) == unpack(site)
  expect list(site, folder.path, true) == beneath and list(site, folder.path, false) == children
}
