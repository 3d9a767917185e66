import ./indexes
import ./samples {
  Sketch, numbered_files, push_layer, sketched_stack, stack, stacks_in, stored_bytes, unpack, up_to,
  workspace_of,
}
import ./stacks

test "a site's own layers are squashed, and its template stays shared" {
  template = stack("t=1 | u=2")
  var workspace = workspace_of([template, template + stack("a=1 | b=2"), template + stack("c=3")])
  expect squash_deep_sites(edit workspace, 3) == 1
  expect stacks_in(workspace) == [template, template + stack("a=1 b=2"), template + stack("c=3")]
}

test "a template stays shared with a site that's left out" {
  var workspace = workspace_of([stack("t=1 | a=1 | b=2"), stack("t=1 | c=3 | d=4")], ["site1"])
  expect squash_deep_sites(edit workspace, 2) == 1
  expect stacks_in(workspace) == [stack("t=1 | a=1 b=2")]
}

test "if shared layers have to be squashed, the smallest are" {
  var workspace = workspace_of([
    stack("big=1234567890 | own=1 | small=1 | mine=2"),
    stack("big=1234567890"),
    stack("small=1"),
  ])

  expect squash_deep_sites(edit workspace, 2) == 1
  expect stacks_in(workspace)[0] == stack("big=1234567890 | own=1 small=1 mine=2")
}

test "the sites of a deep template still share it afterward" {
  template = stack("a=12 | b=12 | c=12")
  var workspace = workspace_of([template + stack("x=1"), template + stack("x=2"), template])
  expect squash_deep_sites(edit workspace, 2) == 3
  expect stacks_in(workspace)[..2] == [stack("a=12 b=12 c=12 | x=1"), stack("a=12 b=12 c=12 | x=2")]
}

test "sites still share a deep template, even if others began from its earlier versions" {
  template = stack("a=12 | b=12 | c=12")
  earlier = [stack("a=12"), stack("a=12 | b=12")]
  later = List.filled_by(4, number => template + stack("x={number}"))
  var workspace = workspace_of(later + earlier)
  expect squash_deep_sites(edit workspace, 2) == 4
  expect stacks_in(workspace)[..4]
    == List.filled_by(4, number => stack("a=12 b=12 c=12 | x={number}"))
}

test "every site ends up shallow enough, and looks the same" (
  template: List<Sketch>,
  sites: List<List<Sketch>>,
) {
  max_depth = each(1, 3)
  before = sites.map(own => sketched_stack(template + own))
  var workspace = workspace_of(before)
  expect squash_deep_sites(edit workspace, max_depth) == before.count(site => site.size > max_depth)
  for at, site in stacks_in(workspace) {
    expect site.size <= max_depth and unpack(site) == unpack(before[at])
    if before[at].size <= max_depth { expect site == before[at] }
  }
}

// A version of a template adds a file of this size, and some sites begin from it.
data Version { file_size: u8, site_count: u8 }

test "a squash's cost goes by a template's versions, and not by how many sites have them" (
  versions: List<Version>,
) {
  var template = stacks.Stack(), before = List<stacks.Stack>()
  for number, version in versions.first_items(5) {
    template += stack("v{number}={"x".repeat(version.file_size)}")
    for _ in 0..2 + version.site_count % 60 { before.push(template + stack("own={before.size}")) }
  }

  var workspace = workspace_of(before)
  _ = squash_deep_sites(edit workspace, each(2, 3, 4))

  // Each version may need a squashed copy, and its sites may copy as much again between them.
  allowance = 2 * template.size * stored_bytes([template])
  expect stored_bytes(stacks_in(workspace)) <= stored_bytes(before) + allowance
}

// Building the template's layers for each site, or comparing each with it, would take minutes.
test "night after night, a squash's time doesn't go by the sites times their template's size" {
  set_time_limit(20s)
  (is_followed, depth, max_depth) = (each(true, false), each(10, 40), each(3, 8))
  var catalog = catalogs.Catalog.of(Map()), known = indexes.Layers()
  catalog.create("theme", none)
  for number in 0..depth {
    layer = numbered_files("{number}", up_to(20_000 / depth), "v1", 10)
    push_layer(edit catalog, edit known, "theme", layer)
  }

  catalog.save_point("theme@v1")
  sites = up_to(2000).map(number => "site{number}")
  for site in sites {
    catalog.create(site, "theme@v1")
    if is_followed { catalog.follow(site, "theme@v1") }
  }

  for night in 0..3 {
    for site in sites {
      push_layer(edit catalog, edit known, site, numbered_files("own", [night], site, 10))
    }

    var workspace = Workspace.new(catalog, known, Set())
    expect squash_deep_sites(edit workspace, max_depth) >= sites.size
    expect sites.all(site => workspace.stacks[site].size <= max_depth)
    expect workspace.bytes_in_use() <= 3 * 200_000 + 30 * sites.size
    catalog = catalog.with_stacks(workspace.stacks)
    known = workspace.layers
  }
}
