import ./samples { Sketch, sketched_stack, stack, stacks_in, stored_bytes, unpack, workspace_of }
import ./stacks { Stack }

// Returns the bytes that were saved, and the new stacks.
fn shared(sites: [Str], min_saving: Saving = 1, max_depth: Depth = 8) -> (Int, List<Stack>) {
  var workspace = workspace_of(sites.map(stack))
  saved = share_additions(edit workspace, Policy { min_saving, max_depth })
  (saved, stacks_in(workspace))
}

test "identical additions are shared only if that saves enough" {
  sites = ["lib=12345 a=1", "lib=12345 a=2", "lib=12345 b=1"]
  expect shared(sites, min_saving: 10)
    == (10, ["a=1 | lib=12345", "a=2 | lib=12345", "b=1 | lib=12345"].map(stack))
  expect shared(sites, min_saving: 11) == (0, sites.map(stack))
}

test "a layer that sites already share counts once" {
  sites = ["lib=12345 | a=1", "lib=12345 | a=2"]
  expect shared(sites) == (0, sites.map(stack))
}

test "files are gathered even if they don't have quite the same holders" {
  expect shared(
    ["x=123 y=123 a=1", "x=123 y=123 a=2", "x=123 y=123 a=3", "x=123 a=4"],
    min_saving: 12,
  ) == (12, ["a=1 | x=123 y=123", "a=2 | x=123 y=123", "a=3 | x=123 y=123", "x=123 a=4"].map(stack))
}

test "a site with no room is left out" {
  expect shared(["lib=123 a=1", "lib=123 a=2", "b=1 | lib=123 a=3"], max_depth: 2)
    == (3, ["a=1 | lib=123", "a=2 | lib=123", "b=1 | lib=123 a=3"].map(stack))
}

test "a larger file in common with a full site doesn't keep others from sharing" {
  full: List<Str> = ["c=1 | big=123456789 x=12 own=1", "d=1 | huge=123456789 y=12 own=2"]
  with_room: List<Str> = ["big=123456789 x=12 y=12", "huge=123456789 x=12 y=12"]
  after: List<Str> = ["big=123456789 | x=12 y=12", "huge=123456789 | x=12 y=12"]
  expect shared(with_room + full, min_saving: 4, max_depth: 2) == (4, (after + full).map(stack))
}

test "a new site joins a shared layer, even if its other users have no room" {
  expect shared(["a=1 | lib=123 empty=", "lib=123 empty= a=2"], max_depth: 2)
    == (3, ["a=1 | lib=123 empty=", "a=2 | lib=123 empty="].map(stack))
}

test "sharing keeps each site's looks and its depth limit, and saves what it says" (
  template: List<Sketch>,
  sites: List<List<Sketch>>,
) {
  policy = Policy { min_saving: each(1, 300), max_depth: each(2, 5) }
  before = sites.map(own => sketched_stack(template.first_items(1) + own))
  var workspace = workspace_of(before)
  saved = share_additions(edit workspace, policy)
  after = stacks_in(workspace)
  for at, site in after {
    expect unpack(site) == unpack(before[at])
      and site.size <= max(before[at].size, policy.max_depth)
  }

  expect saved == stored_bytes(before) - stored_bytes(after)
  expect saved >= policy.min_saving or after == before
  expect share_additions(edit workspace, policy) == 0
}

test "a layer that a left-out site keeps isn't split, but may be shared whole" {
  policy = Policy { min_saving: 1, max_depth: 8 }
  var split = workspace_of(["lib=123 a=1", "lib=123 a=1", "lib=123 a=2"].map(stack), ["site0"])
  expect share_additions(edit split, policy) == 0

  var whole = workspace_of(["lib=123", "lib=123", "lib=123 a=2"].map(stack), ["site0"])
  expect share_additions(edit whole, policy) == 3
  expect stacks_in(whole) == ["lib=123", "a=2 | lib=123"].map(stack)
}

test "sharing saves what it says, counting the layers that a left-out site keeps" (
  kept: List<Sketch>,
  sites: List<(u8, List<Sketch>)>,
) {
  policy = Policy { min_saving: each(1, 300), max_depth: each(2, 5) }
  left_out: List<Stack> = [sketched_stack(kept)]
  before = left_out + sites.map(((count, own)) => sketched_stack(kept.first_items(count % 3) + own))
  var workspace = workspace_of(before, ["site0"])
  saved = share_additions(edit workspace, policy)
  after = left_out + stacks_in(workspace)
  expect saved == stored_bytes(before) - stored_bytes(after)
  expect saved >= policy.min_saving or after == before
}

table Plugin | size: Int {
  tiny       | 2
  small      | 3
  medium     | 5
  large      | 20
  huge       | 30
}

// Each layer installs some plugins, and has a file of its own.
fn with_plugins(site: Int, installs: [List<Plugin>]) -> Stack {
  List.filled_by(installs.size, at => {
    words = installs[at].first_items(3).map(plugin => "{plugin.name}={"x".repeat(plugin.size)}")
    Frozen.of(samples.layer("own={site}.{at} {words.join(" ")}"))
  })
}

// Counts the layers that add a file, and whose sites could all take a layer for each such copy.
fn copies_with_room(sites: [Stack], path: Str, max_depth: Int) -> Int {
  var copies = Stack(), stuck = Stack()
  for site in sites {
    own = site.filter(layer => layer.entries.has(path))
    for layer in own { copies.push_unique(layer) }
    if site.size + own.size > max_depth { stuck.extend(own) }
  }

  copies.count(layer => not stuck.has(layer))
}

test "no file is left unshared that would save enough, where there's room" (
  sites: [List<List<Plugin>>; 5],
) {
  policy = Policy { min_saving: each(1, 5), max_depth: each(2, 3, 4) }
  var workspace = workspace_of(List.filled_by(5, at => with_plugins(at, sites[at].first_items(3))))
  _ = share_additions(edit workspace, policy)
  for plugin in Plugin.all {
    copies = copies_with_room(stacks_in(workspace), plugin.name, policy.max_depth)
    expect (copies - 1) * plugin.size < policy.min_saving
  }
}
