import random
import ./layers { Content, Layer }
import ./samples { Sketch, sketched_stack, stack, stacks_in, stored_bytes, unpack, workspace_of }
import ./stacks { Stack }

// Returns the bytes that were saved, and the new stacks.
fn shared(sites: [Str], min_saving: Saving = 1, max_depth: Depth = 8) -> (Int, List<Stack>) {
  var workspace = workspace_of(sites.map(stack))
  saved = share_additions(edit workspace, Policy { min_saving, max_depth })
  (saved, stacks_in(workspace))
}

test "identical additions are shared only if that saves enough" {
  sites = ["lib=12345 a=1", "lib=12345 a=2", "lib=12345 b=1"]
  expect shared(sites, min_saving: 10)
    == (10, ["a=1 | lib=12345", "a=2 | lib=12345", "b=1 | lib=12345"].map(stack))
  expect shared(sites, min_saving: 11) == (0, sites.map(stack))
}

test "a layer that sites already share counts once" {
  sites = ["lib=12345 | a=1", "lib=12345 | a=2"]
  expect shared(sites) == (0, sites.map(stack))
}

test "files are gathered even if they don't have quite the same holders" {
  expect shared(
    ["x=123 y=123 a=1", "x=123 y=123 a=2", "x=123 y=123 a=3", "x=123 a=4"],
    min_saving: 12,
  ) == (12, ["a=1 | x=123 y=123", "a=2 | x=123 y=123", "a=3 | x=123 y=123", "x=123 a=4"].map(stack))
}

test "a site that's past the limit is left out" {
  expect shared(["lib=123 a=1", "lib=123 a=2", "c=1 | b=1 | lib=123 a=3"], max_depth: 2)
    == (3, ["a=1 | lib=123", "a=2 | lib=123", "c=1 | b=1 | lib=123 a=3"].map(stack))
}

test "room is made in a site at the limit, if it has something to share" {
  expect shared(
    ["lib=123 a=1", "b=1 | lib=123 a=2", "lib=123 a=3 | b=2", "c=1 | c=2"],
    max_depth: 2,
  ) == (6, ["a=1 | lib=123", "lib=123 | a=2 b=1", "lib=123 | a=3 b=2", "c=1 | c=2"].map(stack))
}

test "a limit of one layer leaves no room to make" {
  sites: List<Str> = ["lib=123 a=1", "lib=123 a=2"]
  expect shared(sites, max_depth: 1) == (0, sites.map(stack))
}

// Each way to make room on this template copies 4 bytes at least.
const theme = "t=123456789 | a=12 | b=12 | c=12345"

// Returns the template, and a site on it with each of these layers.
fn on_template(own: [Str]) -> List<Text> { [copy theme] + own.map(top => "{theme} | {top}") }

fn shared_on_template(own: [Str], min_saving: Saving) -> (Int, List<Stack>) {
  sites = on_template(own)
  shared(sites.map(site => site[..]), min_saving, max_depth: 5)
}

test "the copies that room costs count against the saving" {
  own: List<Str> = ["lib=123456 x=1", "lib=123456 x=2", "lib=123456 x=3"]
  expect shared_on_template(own, min_saving: 8).0 == 8
  expect shared_on_template(own, min_saving: 9) == (0, on_template(own).map(site => stack(site)))
}

test "plugins that couldn't each pay for a copy do so together" {
  own: List<Str> = ["p=1234 x=1", "p=1234 x=2", "q=1234 x=3", "q=1234 x=4"]
  expect shared_on_template(own[..2], min_saving: 1).0 == 0
  expect shared_on_template(own, min_saving: 1).0 == 4
}

test "a latecomer makes room for nothing, with the copy that others have" {
  early = "t=123456789 | a=12 b=12 | c=12345 | lib=123"
  sites: List<Str> = [theme, "{early} | x=1", "{theme} | lib=123 x=2"]
  expect shared(sites, min_saving: 3, max_depth: 5)
    == (3, [stack(theme), stack("{early} | x=1"), stack("{early} | x=2")])
}

test "a latecomer takes a joined layer with its plugin, even if a restore point keeps that" {
  sites: List<Str> = ["t=123456789 | a=12 lib=123 | x=1", "t=123456789 | a=12 | lib=123 x=2"]
  var workspace =
    samples.followers_of(stack("t=123456789 | a=12"), sites.map(stack), saved: ["site0"])
  expect share_additions(edit workspace, Policy { min_saving: 3, max_depth: 3 }) == 3
  expect stacks_in(workspace)[1] == stack("t=123456789 | a=12 lib=123 | x=2")
}

test "updates that replace the same files are joined for nothing" {
  updated = "t=123456789 | a=12345 b=12345 | a=54321 b=54321 | c=1234"
  sites: List<Str> = [updated, "{updated} | lib=123 x=1", "{updated} | lib=123 x=2"]
  expect shared(sites, min_saving: 3, max_depth: 5).0 == 3
}

test "room isn't made just to free hidden files" {
  sites: List<Str> = ["lib=123 x=0 | x=1", "big=12345 lib=123 | x=2", "big=12345 lib=123 | x=3"]
  expect shared(sites, max_depth: 2) == (0, sites.map(stack))
}

test "a site's free room isn't lost to another's plan that doesn't pay" {
  sites: List<Str> = [
    "lib=123 x=1",
    "lib=123 x=2 | mid=12345",
    "big=123456789 | mid=12345 x=3",
    "big=123456789",
  ]
  expect shared(sites, max_depth: 2).0 == 3
}

test "a site whose room costs too much stays, and doesn't hold back the others" {
  costly: List<Str> = ["t=123456789", "t=123456789 | lib=123 x=1"]
  expect shared(costly + ["y=1 | lib=123 x=2", "y=2 | lib=123 x=3"], min_saving: 3, max_depth: 2)
    == (3, (costly + ["lib=123 | x=2 y=1", "lib=123 | x=3 y=2"]).map(stack))
}

test "a plan that doesn't pay gives way to a smaller one that does" {
  costly: List<Str> = ["t=123456789", "t=123456789 | big=12345 x=1"]
  expect shared(costly + ["big=12345 y=1 | lib=123 x=2", "lib=123 x=3"], max_depth: 2)
    == (3, (costly + ["lib=123 | big=12345 x=2 y=1", "x=3 | lib=123"]).map(stack))
}

test "free room is used, however many better-looking plans don't pay" {
  big = List.filled_by(3 * max_tries, at => "big{at}=12345")
  costly = big.map(file => "t=123456789 | {file} own={file}")
  sites = ["y=1 | lib=123 {big.join(" ")}", "y=2 | lib=123 x=2"] + costly
  expect shared(sites.map(site => site[..]), max_depth: 2).0 == 3
}

test "a larger file in common with a deep site doesn't keep others from sharing" {
  full: List<Str> = [
    "e=1 | c=1 | big=123456789 x=12 own=1",
    "f=1 | d=1 | huge=123456789 y=12 own=2",
  ]
  with_room: List<Str> = ["big=123456789 x=12 y=12", "huge=123456789 x=12 y=12"]
  after: List<Str> = ["big=123456789 | x=12 y=12", "huge=123456789 | x=12 y=12"]
  expect shared(with_room + full, min_saving: 4, max_depth: 2) == (4, (after + full).map(stack))
}

test "a new site joins a shared layer, even if its other users have no room" {
  expect shared(["a=1 | lib=123 empty=", "lib=123 empty= a=2"], max_depth: 2)
    == (3, ["a=1 | lib=123 empty=", "a=2 | lib=123 empty="].map(stack))
}

test "sharing keeps each site's looks and its depth limit, and saves what it says" (
  template: List<Sketch>,
  sites: List<List<Sketch>>,
) {
  policy = Policy { min_saving: each(1, 300), max_depth: each(2, 5) }
  before = sites.map(own => sketched_stack(template.first_items(1) + own))
  var workspace = workspace_of(before)
  saved = share_additions(edit workspace, policy)
  after = stacks_in(workspace)
  for at, site in after {
    expect unpack(site) == unpack(before[at])
      and site.size <= max(before[at].size, policy.max_depth)
  }

  expect saved == stored_bytes(before) - stored_bytes(after)
  expect saved >= policy.min_saving or after == before
  expect share_additions(edit workspace, policy) == 0
}

test "a layer that a left-out site keeps isn't split, but may be shared whole" {
  policy = Policy { min_saving: 1, max_depth: 8 }
  var split = workspace_of(["lib=123 a=1", "lib=123 a=1", "lib=123 a=2"].map(stack), ["site0"])
  expect share_additions(edit split, policy) == 0

  var whole = workspace_of(["lib=123", "lib=123", "lib=123 a=2"].map(stack), ["site0"])
  expect share_additions(edit whole, policy) == 3
  expect stacks_in(whole) == ["lib=123", "a=2 | lib=123"].map(stack)
}

test "sharing saves what it says, counting the layers that a left-out site keeps" (
  kept: List<Sketch>,
  sites: List<(u8, List<Sketch>)>,
) {
  policy = Policy { min_saving: each(1, 300), max_depth: each(2, 5) }
  left_out: List<Stack> = [sketched_stack(kept)]
  before = left_out + sites.map(((count, own)) => sketched_stack(kept.first_items(count % 3) + own))
  var workspace = workspace_of(before, ["site0"])
  saved = share_additions(edit workspace, policy)
  after = left_out + stacks_in(workspace)
  expect saved == stored_bytes(before) - stored_bytes(after)
  expect saved >= policy.min_saving or after == before
}

table Plugin | size: Int {
  tiny       | 2
  small      | 3
  medium     | 5
  large      | 20
  huge       | 30
}

// Each layer installs some plugins, and has a file of its own.
fn with_plugins(site: Int, installs: [List<Plugin>]) -> Stack {
  List.filled_by(installs.size, at => {
    words = installs[at].first_items(3).map(plugin => "{plugin.name}={"x".repeat(plugin.size)}")
    Frozen.of(samples.layer("own={site}.{at} {words.join(" ")}"))
  })
}

// Counts the layers that add a file, and whose sites could all take a layer for each such copy.
fn copies_with_room(sites: [Stack], path: Str, max_depth: Int) -> Int {
  var copies = Stack(), stuck = Stack()
  for site in sites {
    own = site.filter(layer => layer.entries.has(path))
    for layer in own { copies.push_unique(layer) }
    if site.size + own.size > max_depth { stuck.extend(own) }
  }

  copies.count(layer => not stuck.has(layer))
}

test "no file is left unshared that would save enough, where there's room" (
  sites: [List<List<Plugin>>; 5],
) {
  policy = Policy { min_saving: each(1, 5), max_depth: each(2, 3, 4) }
  var workspace = workspace_of(List.filled_by(5, at => with_plugins(at, sites[at].first_items(3))))
  _ = share_additions(edit workspace, policy)
  for plugin in Plugin.all {
    copies = copies_with_room(stacks_in(workspace), plugin.name, policy.max_depth)
    expect (copies - 1) * plugin.size < policy.min_saving
  }
}

// Room is free to make in a site with two layers that are its alone.
fn expect_free_room_used(sites: [List<List<Plugin>>; 5], policy: Policy) {
  before = List.filled_by(5, at => with_plugins(at, sites[at].first_items(policy.max_depth)))
  var workspace = workspace_of(before)
  _ = share_additions(edit workspace, policy)
  after = stacks_in(workspace)
  for plugin in Plugin.all {
    copies = after.count(site => {
      own = site.filter(layer => after.count(other => other.has(layer)) == 1)
      own.any(layer => layer.entries.has(plugin.name))
        and (own.size > 1 or site.size < policy.max_depth)
    })

    expect (copies - 1) * plugin.size < policy.min_saving
  }
}

test "no file is left unshared that would save enough, where room is free to make" (
  sites: [List<List<Plugin>>; 5],
) {
  expect_free_room_used(sites, Policy { min_saving: each(1, 5), max_depth: each(2, 3, 4) })
}

test "free room is used even if another plan wants one of the site's layers whole" {
  policy = Policy { min_saving: 1, max_depth: 2 }
  expect_free_room_used(
    [[[:small]], [], [[:huge, :large]], [[:small, :large]], [[], [:huge]]],
    policy,
  )
  expect_free_room_used(
    [[], [[:medium], [:medium, :small]], [[:medium], [:huge]], [[:small]], [[:medium, :huge]]],
    policy,
  )
}

test "free room is used even if a shared layer with the same file costs too much to split" {
  twin: List<List<Plugin>> = [[:medium, :large], [:huge]]
  expect_free_room_used(
    [[], copy twin, [[:medium], [:large, :medium]], twin, [[:huge, :medium], []]],
    Policy { min_saving: 1, max_depth: 3 },
  )
}

// Sites that each have some of a pool of plugins, all in one layer, on a template of `depth`
// layers.
fn crowd(sites: Size, installed: Size, pool: Size, depth: Size) -> List<Stack> {
  var rng = random.new(1), plugins = samples.up_to(pool)
  template = List.filled_by(depth, at => samples.numbered_files("theme", [at], "v1", 50))
  List.filled_by(sites, site => {
    rng.shuffle(edit plugins)
    var files = samples.entries("config={site}")
    for plugin in plugins[..installed] {
      files["{plugin}"] = :file(Content { ..samples.content("plugin"), size: 20 << (plugin % 4) })
    }

    template + [Frozen.of(Layer.holding(files))]
  })
}

// Building real layers for every try, or trying every plan, would take minutes.
test "sharing is quick, however much more the sites have in common than they have room for" {
  set_time_limit(120s)
  (installed, pool, depth) = each((15, 60, 0), (15, 60, 7), (30, 40, 1), (295, 300, 0))
  policy = Policy { min_saving: 1000, max_depth: 8 }
  var workspace = workspace_of(crowd(500, installed, pool, depth))
  before = workspace.bytes_in_use()
  expect share_additions(edit workspace, policy) > before / 2
  expect workspace.stacks.all((_, ids) => ids.size <= 8)
  expect share_additions(edit workspace, policy) == 0
}
