import ./samples { Sketch, sketched_stack, stack, stacks_in, unpack, workspace_of }

fn squash(edit workspace: Workspace, name: Str, start: Size, end: Size) {
  ids = copy workspace.stacks[name]
  workspace.squash_all([copy name], ids[..start], ids[start..end])
}

test "squashing replaces a run of one site's layers" {
  deep = stack("a/ a/old=1 | -a | a/ a/new=2 tmp=3 | -tmp | b=4")
  var workspace = workspace_of([deep, deep])
  squash(edit workspace, "site0", 1, 4)
  expect stacks_in(workspace) == [stack("a/ a/old=1 | a! a/new=2 | b=4"), deep]
}

test "a squash doesn't copy the files that a folder got back" {
  var workspace = workspace_of([stack("a/ a/kept=1 a/old=2 | -a | a/ a/kept=1 a/new=3")])
  squash(edit workspace, "site0", 1, 3)
  expect stacks_in(workspace) == [stack("a/ a/kept=1 a/old=2 | a/ -a/old a/new=3")]
}

test "layers that cancel out leave nothing" {
  var workspace = workspace_of([stack("a=1 | b=2 | -b")])
  squash(edit workspace, "site0", 1, 3)
  expect stacks_in(workspace) == [stack("a=1")]
}

test "sites that squash the same layers share the result" {
  var workspace = workspace_of([stack("a=1 | b=2 | c=3"), stack("a=1 | b=2 | c=4")])
  for name in ["site0", "site1"] { squash(edit workspace, name, 0, 2) }
  expect workspace.stacks["site0"][0] == workspace.stacks["site1"][0]
}

test "one squash can serve several sites that begin alike" {
  sites: List<Str> = ["t=1 | a=1 | -t b=2 | c=3", "t=1 | a=1 | -t b=2", "t=1 | a=1 | -t b=2 | c=4"]
  var workspace = workspace_of(sites.map(stack))
  ids = copy workspace.stacks["site1"]
  workspace.squash_all(["site0", "site1"], ids[..1], ids[1..])
  expect stacks_in(workspace) == ["t=1 | a=1 -t b=2 | c=3", "t=1 | a=1 -t b=2", sites[2]].map(stack)
}

test "shared files go on top, so an opaque folder hides only what it did" {
  replaced_folder = stack("a/ a/old=1 | a! a/common=2 a/own=3")
  only_common = stack("a/ a/common=2")
  var workspace = workspace_of([replaced_folder, only_common, replaced_folder + stack("-a")])
  workspace.share([
    (workspace.stacks["site0"][1], only_common[0]),
    (workspace.stacks["site1"][0], only_common[0]),
  ])

  split = stack("a/ a/old=1 | a! a/own=3 | a/ a/common=2")
  expect stacks_in(workspace) == [split, only_common, split + stack("-a")]
}

test "a rebased site has the other layers, and then only what it has changed" {
  release = stack("a/ a/old=1 b=1 c=1 d=1 | b=2 e=2")
  var workspace = workspace_of([stack("a/ a/new=3 b=2 c=3 e=2"), release])
  workspace.rebase("site0", copy workspace.stacks["site1"])
  expect stacks_in(workspace) == [release + stack("a/ -a/old a/new=3 c=3 -d"), release]
}

test "a site looks the same on any base" (common: List<Sketch>, own: [List<Sketch>; 2]) {
  before = own.map(sketches => sketched_stack(common + sketches))
  var workspace = workspace_of(before)
  workspace.rebase("site0", copy workspace.stacks["site1"])
  rebased = stacks_in(workspace)[0]
  expect unpack(rebased) == unpack(before[0]) and rebased[..before[1].size] == before[1]
  expect rebased.size == before[1].size + if unpack(before[0]) == unpack(before[1]) { 0 } else { 1 }
}
