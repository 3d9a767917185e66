import ./layers { Layer }
import ./samples { Sketch, followers_of, sketched_stack, stack, stacks_in, unpack, workspace_of }
import ./stacks { Stack }

// Makes room in sites that have their shared layer already.
fn make_room_for(edit workspace: Workspace, shared: Layer, max_depth: Depth) {
  var known = Outlines.new()
  survey = Survey.of(workspace, edit known)
  var forecast = Forecast { demands: survey.demands }
  for stack, layers in survey.stacks {
    forecast.stacks.add(stack)
    forecast.drafts.push(Draft { layers, shared: Outline.of(shared) })
  }

  drafts.make_room(edit forecast.drafts, max_depth, edit forecast.demands, edit known)
  bring_within_limit(
    edit workspace,
    workspace.stacks.keys().filter(is_site),
    forecast.steps(survey),
    max_depth,
  )
}

// Makes room for "lib=123" in sites that are built on `release`.
fn with_room(release: Str, sites: [Str], max_depth: Depth, saved: [Text] = []) -> List<Stack> {
  var workspace = followers_of(stack(release), sites.map(own => stack("{release} | {own}")), saved)
  make_room_for(edit workspace, samples.layer("lib=123"), max_depth)
  stacks_in(workspace)[..sites.size]
}

test "a site's own layers are gathered from both sides of a shared one" {
  expect with_room("t=1", ["x=1 | lib=123 | y=1", "x=2 | lib=123"], 3)
    == ["t=1 | lib=123 | x=1 y=1", "t=1 | x=2 | lib=123"].map(stack)
}

test "sites with just the same layers gather them together" {
  expect with_room("t=1", ["x=12 | lib=123 | y=12", "x=12 | lib=123 | y=12", "lib=123"], 3)[..2]
    == List.filled(2, stack("t=1 | lib=123 | x=12 y=12"))
}

test "sites share one copy of their template's smallest layers" {
  expect with_room(
    "t=123456789 | a=1 | b=1 | c=12345",
    ["x=1 | lib=123", "x=2 | lib=123", "x=3 | lib=123"],
    5,
  ) == List.filled_by(3, at => stack("t=123456789 | a=1 b=1 | c=12345 | lib=123 | x={at + 1}"))
}

test "a shared layer takes in the one beneath it, if that copies least" {
  expect with_room("t=123456789 | a=12", ["x=1 | lib=123", "x=2 | lib=123"], 3)
    == ["t=123456789 | a=12 lib=123 | x=1", "t=123456789 | a=12 lib=123 | x=2"].map(stack)
}

test "a site that's alone copies its smallest layer, but not the shared one" {
  expect with_room("a=1234 | t=123456789", ["x=1 | lib=123", "lib=123"], 3)[0]
    == stack("t=123456789 | lib=123 | a=1234 x=1")
}

test "a site doesn't count on another to join two layers, if that one has a cheaper step" {
  sites: List<Str> = [
    "d=123456 | a=1234 | lib=123 | x=1",
    "b= | c= | a=1234 | lib=123",
    "b= | c= | lib=123",
    "d=123456",
  ]
  expect with_room("t=123456789", sites, 4)[0]
    == stack("t=123456789 | d=123456 | lib=123 | a=1234 x=1")
}

test "a site doesn't copy a large file out of its restore point's layer" {
  sites: List<Str> = ["video=123456789 | lib=123 | x=1", "lib=123"]
  expect with_room("a=12", sites, 3, saved: ["site0"])[0]
    == stack("video=123456789 | lib=123 | a=12 x=1")
}

test "a site whose own layers cancel out still comes within the limit" {
  sites: List<Str> = ["x=1 | a=1 | -x | b=1 | lib=123", "a=1 | b=1 | lib=123"]
  site = with_room("t=123456789", sites, 3)[0]
  expect site.size <= 3 and unpack(site) == unpack(stack("t=123456789 a=1 b=1 lib=123"))
}

test "every site ends up shallow enough and looks the same, and those with room stay as they are" (
  template: List<Sketch>,
  sites: List<(List<Sketch>, List<Sketch>)>,
  addition: Sketch,
) {
  max_depth = each(2, 4)
  before = sites.map(((below, above)) => sketched_stack(template + below + [copy addition] + above))
  var workspace = workspace_of(before)
  make_room_for(edit workspace, samples.sketched_layer(addition), max_depth)
  for at, site in stacks_in(workspace) {
    expect site.size <= max_depth and unpack(site) == unpack(before[at])
    if before[at].size <= max_depth { expect site == before[at] }
  }
}
