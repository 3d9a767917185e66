import ./samples { Sketch, followers_of, sketched_stack, stack, stacks_in, unpack, workspace_of }
import ./stacks { Stack }

// Returns a stack for each of three sites, with the site's number in place of each "#".
fn three(text: Str) -> List<Stack> {
  List.filled_by(3, number => stack(text.replace("#", "{number}")))
}

fn squashed(release: Str, sites: [Stack], max_depth: Depth, saved: [Text] = []) -> List<Stack> {
  var workspace = followers_of(stack(release), sites, saved)
  _ = squashing.squash_deep_sites(edit workspace, max_depth)
  stacks_in(workspace)[..sites.size]
}

test "a deep follower's own changes are gathered on top of its release" {
  expect squashed("t=123 | a=123 | b=123", three("t=123 | x=# | a=123 | y=# | b=123 | z=#"), 4)
    == three("t=123 | a=123 | b=123 | x=# y=# z=#")
}

test "a release that's too deep is squashed once for all its followers" {
  expect squashed(
    "t=123456789 | a=123 | b=123",
    three("t=123456789 | x=# | a=123 | y=# | b=123"),
    3,
  ) == three("t=123456789 | a=123 b=123 | x=# y=#")
}

test "what a follower deleted stays deleted" {
  release = "d/ d/old=123 e/ e/old=123 f=123 | a=123 | d/ d/new=123 f=456"
  sites = three("d/ d/old=123 e/ e/old=123 f=123 | -d -f | a=123 | e! e/own=# | d/ d/own=#")
  expect squashed(release, sites, 4)
    == three("d/ d/old=123 e/ e/old=123 f=123 | -d -f | a=123 | d/ d/own=# e! e/own=#")
  expect squashed(release, sites, 2).map(site => unpack(site)) == sites.map(site => unpack(site))
}

test "followers go on sharing a plugin, even if one has edited it" {
  var sites = three("t=123 | lib=123456 cfg=0 | a=123 | x=# | b=123 | y=#")
  sites[0] += stack("cfg=1")
  var expected = three("t=123 | a=123 b=123 | lib=123456 cfg=0 | x=# y=#")
  expected[0][3] = stack("cfg=1 x=0 y=0")[0]
  expect squashed("t=123 | a=123 b=123", sites, 4) == expected
}

test "a follower goes on reading its own files from its restore point's layers" {
  sites = three("t=123 | video=12345# | a=123 | x=# | b=123 | y=#")
  expect squashed("t=123 | a=123 b=123", sites, 4, saved: ["site0"])[..2] == [
    stack("t=123 | a=123 b=123 | video=123450 | x=0 y=0"),
    stack("t=123 | a=123 b=123 | video=123451 x=1 y=1"),
  ]
}

test "followers that kept a folder which the release has dropped share one copy of it" {
  template = "t=123456789 old/ old/lib=1234 old/cfg=0"
  sites = three("{template} | old/ old/cfg=#. | t=987654321 | x=# | a=123456789 | y=#")
  expect squashed("{template} | -old t=987654321 a=123456789", sites, 4) == three(
    "{template} | -old t=987654321 a=123456789 | old/ old/lib=1234 | old/ old/cfg=#. x=# y=#"
  )
}

test "a site that has nothing of the release that it follows isn't moved onto it" {
  expect squashed("t=123", three("x=123# | lib=123 | x=# | y=#"), 3)
    == three("x=123# | lib=123 | x=# y=#")
}

test "following never makes a squash take more space, or change what a site shows" (
  template: List<Sketch>,
  sites: List<List<(Sketch, Bool)>>,
) {
  max_depth = each(1, 2, 4)
  release = sketched_stack(template)
  before = sites.map(steps => {
    List.filled_by(steps.size, at => {
      (sketch, is_taken) = steps[at]
      if is_taken and at < release.size { copy release[at] } else { sketched_stack([sketch])[0] }
    })
  })

  var following = followers_of(release, before)
  var plain = Workspace.new(catalogs.Catalog.of(following.stacks), following.layers, Set())
  expect squashing.squash_deep_sites(edit following, max_depth)
    == squashing.squash_deep_sites(edit plain, max_depth)
  expect following.bytes_in_use() <= plain.bytes_in_use()
  for at, site in stacks_in(following)[..before.size] {
    expect site.size <= max_depth and unpack(site) == unpack(before[at])
    if before[at].size <= max_depth { expect site == before[at] }
  }
}
