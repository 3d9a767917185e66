import ./samples { Sketch, sketched_stack, stack, unpack, workspace_of }

test "the layers that two stacks have in common aren't looked through" {
  workspace = workspace_of([stack("a=1 b=1 | own=1 | c=1 d=1"), stack("a=1 b=1 | c=1 d=1 | own=1")])
  expect paths_in_question(workspace.layers, workspace.stacks["site0"], workspace.stacks["site1"])
      .keys()
    == ["own"]
}

test "two stacks differ just where their unpacked copies do" (
  sketches: [Sketch; 4],
  picks: [List<u8>; 2],
) {
  pool = sketched_stack(sketches)
  sites = picks.map(numbers => numbers.map(number => copy pool[number % 4]))
  (was, now) = (unpack(sites[0]), unpack(sites[1]))
  workspace = workspace_of(sites)
  expect between(workspace.layers, workspace.stacks["site0"], workspace.stacks["site1"]).changed
    == Set.of(was.keys() + now.keys()).filter(path => was.get(path) != now.get(path))
}
