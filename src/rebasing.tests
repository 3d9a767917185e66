import ./samples { Sketch, followers_of, sketched_stack, stack, stacks_in, unpack, workspace_of }
import ./stacks { Stack }
import ./sharing

// Returns a stack for each of three sites, with the site's number in place of each "#".
fn three(text: Str) -> List<Stack> {
  List.filled_by(3, number => stack(text.replace("#", "{number}")))
}

fn squashed(release: Str, sites: [Stack], max_depth: Depth, saved: [Text] = []) -> List<Stack> {
  var workspace = followers_of(stack(release), sites, saved)
  _ = squashing.squash_deep_sites(edit workspace, max_depth)
  stacks_in(workspace)[..sites.size]
}

test "a deep follower's own changes are gathered on top of its release" {
  expect squashed("t=123 | a=123 | b=123", three("t=123 | x=# | a=123 | y=# | b=123 | z=#"), 4)
    == three("t=123 | a=123 | b=123 | x=# y=# z=#")
}

test "a release that's too deep is squashed once for all its followers" {
  expect squashed(
    "t=123456789 | a=123 | b=123",
    three("t=123456789 | x=# | a=123 | y=# | b=123"),
    3,
  ) == three("t=123456789 | a=123 b=123 | x=# y=#")
}

test "what a follower deleted stays deleted" {
  release = "d/ d/old=123 e/ e/old=123 f=123 | a=123 | d/ d/new=123 f=456"
  sites = three("d/ d/old=123 e/ e/old=123 f=123 | -d -f | a=123 | e! e/own=# | d/ d/own=#")
  expect squashed(release, sites, 4)
    == three("d/ d/old=123 e/ e/old=123 f=123 | -d -f | a=123 | d/ d/own=# e! e/own=#")
  expect squashed(release, sites, 2).map(site => unpack(site)) == sites.map(site => unpack(site))
}

test "followers go on sharing a plugin, even if one has edited it" {
  var sites = three("t=123 | lib=123456 cfg=0 | a=123 | x=# | b=123 | y=#")
  sites[0] += stack("cfg=1")
  var expected = three("t=123 | a=123 b=123 | lib=123456 cfg=0 | x=# y=#")
  expected[0][3] = stack("cfg=1 x=0 y=0")[0]
  expect squashed("t=123 | a=123 b=123", sites, 4) == expected
}

test "a follower goes on reading its own files from its restore point's layers" {
  sites = three("t=123 | video=12345# | a=123 | x=# | b=123 | y=#")
  expect squashed("t=123 | a=123 b=123", sites, 4, saved: ["site0"])[..2] == [
    stack("t=123 | a=123 b=123 | video=123450 | x=0 y=0"),
    stack("t=123 | a=123 b=123 | video=123451 x=1 y=1"),
  ]
}

test "followers that kept a folder which the release has dropped share one copy of it" {
  template = "t=123456789 old/ old/lib=1234 old/cfg=0"
  sites = three("{template} | old/ old/cfg=#. | t=987654321 | x=# | a=123456789 | y=#")
  expect squashed("{template} | -old t=987654321 a=123456789", sites, 4) == three(
    "{template} | -old t=987654321 a=123456789 | old/ old/lib=1234 | old/ old/cfg=#. x=# y=#"
  )
}

test "a site that has nothing of the release that it follows isn't moved onto it" {
  expect squashed("t=123", three("x=123# | lib=123 | x=# | y=#"), 3)
    == three("x=123# | lib=123 | x=# y=#")
}

// Returns the bytes that were saved, and the sites' new stacks.
fn shared(
  release: Str,
  sites: [Stack],
  max_depth: Depth,
  min_saving: Int = 1,
) -> (Int, List<Stack>) {
  var workspace = followers_of(stack(release), sites)
  saved = sharing.share_additions(edit workspace, sharing.Policy { min_saving, max_depth })
  (saved, stacks_in(workspace)[..sites.size])
}

test "followers with no room give up their copies, if that saves enough" {
  (release, sites) = ("t=123 | a=123 b=123", three("t=123 | x=# | a=123 b=123 y=#"))
  expect shared(release, sites, 3, min_saving: 18) == (18, three("{release} | x=# y=#"))
  expect shared(release, sites, 3, min_saving: 19) == (0, sites)
}

test "followers that were squashed to one layer share again once the limit allows" {
  (release, sites) = ("t=123 | a=123 b=123", three("t=123 a=123 x=#"))
  expect shared(release, sites, 1) == (0, sites)
  expect shared(release, sites, 3).0 == 18
}

test "a deep release doesn't take the room that its followers need to share a plugin" {
  release = "t=123456789 | a=12 | b=12"
  sites: List<Stack> = ["a=12", "b=12"].map(taken => stack("t=123456789 | {taken} lib=123456789"))
  expect shared(release, sites, 4).1.all(site => site.has(stack("lib=123456789")[0]))
}

test "a follower that would lose by moving stays, and doesn't hold back the others" {
  // The first loser would be too deep, and have to copy more than it gave up.
  large = "t=123 | video={"x".repeat(50)} | film={"y".repeat(50)}"
  others = three("t=123 | x=# | y=# | a=123 z=#")
  losers = [stack("{large} | a=123 own=1"), stack("{large} | own=2")]
  var workspace = followers_of(stack("t=123 | a=123"), others + losers, saved: ["site4"])
  expect sharing.share_additions(edit workspace, sharing.Policy { min_saving: 1, max_depth: 4 })
    == 9
  expect stacks_in(workspace)[..5] == three("t=123 | a=123 | x=# y=# z=#") + losers
}

// Each of a site's layers is the release's at that height, a copy of that with more, or its own.
type Origin = release | copy_with_more | own

fn with_origins(release: Stack, layers: [(Origin, Sketch)]) -> Stack {
  List.filled_by(layers.size, at => {
    (origin, sketch) = layers[at]
    own = samples.sketched_layer(sketch)
    match (origin, release.get(at)) {
      (:release, some(layer)) => copy layer
      (:copy_with_more, some(layer)) => Frozen.of(own.merged_over(layer))
      else => Frozen.of(own)
    }
  })
}

test "following never makes a squash take more space, or change what a site shows" (
  template: List<Sketch>,
  sites: List<List<(Origin, Sketch)>>,
) {
  max_depth = each(1, 2, 4)
  release = sketched_stack(template)
  before = sites.map(layers => with_origins(release, layers))
  var following = followers_of(release, before)
  var plain = Workspace.new(catalogs.Catalog.of(following.stacks), following.layers, Set())
  expect squashing.squash_deep_sites(edit following, max_depth)
    == squashing.squash_deep_sites(edit plain, max_depth)
  expect following.bytes_in_use() <= plain.bytes_in_use()
  for at, site in stacks_in(following)[..before.size] {
    expect site.size <= max_depth and unpack(site) == unpack(before[at])
    if before[at].size <= max_depth { expect site == before[at] }
  }
}

test "sharing keeps each follower's looks and its depth limit, and saves what it says" (
  template: List<Sketch>,
  sites: List<List<(Origin, Sketch)>>,
) {
  policy = sharing.Policy { min_saving: each(1, 300), max_depth: each(2, 4) }
  release = sketched_stack(template)
  var workspace = followers_of(release, sites.map(layers => with_origins(release, layers)))
  before = stacks_in(workspace)
  saved = sharing.share_additions(edit workspace, policy)
  after = stacks_in(workspace)
  for at, site in after {
    expect unpack(site) == unpack(before[at])
    expect at == sites.size or site.size <= max(before[at].size, policy.max_depth)
  }

  expect saved == samples.stored_bytes(before) - samples.stored_bytes(after)
  expect saved >= policy.min_saving or after == before
  expect sharing.share_additions(edit workspace, policy) == 0
}
