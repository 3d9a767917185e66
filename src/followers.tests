// Runs a template's releases, its followers' changes and maintenance in any order, in memory.
import ./catalogs { Catalog, Point, Site }
import ./changes { Changes }
import ./indexes { Layers }
import ./layers { Layer }
import ./samples { stored_bytes }
import ./sharing { Policy }
import ./squashing { Depth }
import ./stacks { Stack }
import ./upgrades { Upgrade }
import ./workspaces { Workspace }

const site_count = 36
const template_paths = ["a/1", "a/2", "a/3", "b/1", "b/2", "b/3", "c/1", "c/2", "d", "e"]

// A site's own files are all smaller than this.
const template_file_size = 10_000

type Host { catalog: Catalog = Catalog.of(Map()), layers: Layers = Map(), serial: Int = 0 }

fn Host.stack(self, name: Str) -> Stack { @catalog.stacks[name].map(id => copy @layers[id]) }

fn Host.push(edit self, site: Site, take layer: Layer) {
  if layer.entries.is_empty() { return }
  samples.push_layer(edit @catalog, edit @layers, site, Frozen.of(layer))
}

// Deletes `deletions` if they're there, and adds a file like no other at each of `paths`.
fn Host.seal(edit self, site: Site, deletions: [Str], paths: [Str]) {
  var files = layers.Entries()
  for path in paths {
    @serial += 1
    size = if site == "theme" { template_file_size } else { 10 }
    files[path] = :file(layers.Content { ..samples.content("{@serial}"), size })
  }

  stack = @stack(site)
  present = deletions.filter(path => stacks.resolve(stack, path) is not none)
  asked = Changes {
    deletions: Set.of(present.map(path => copy path)),
    additions: Layer.holding(files),
  }

  @push(site, asked.layer_for(stack))
}

fn Host.save(edit self, site: Site) -> Point {
  @serial += 1
  point: Point = "{site}@{@serial}"
  @catalog.save_point(point)
  point
}

fn Host.roll_out(edit self, release: Point, sites: [Site]) {
  for site in sites {
    upgrade = Upgrade.new(@stack(@catalog.follows[site]), @stack(release))
    @push(site, upgrade.merge(@stack(site)).layer)
    @catalog.follow(site, release)
  }
}

// This expects each site and restore point to show the same afterward, and no site to be too deep.
// If it `is_blind` to what they follow, it lets the store swell.
fn Host.maintain(edit self, max_depth: Depth, is_blind: Bool = false) {
  before = @catalog.stacks.map((name, _) => stacks.view(@stack(name)))
  var workspace = Workspace.new(
    if is_blind { Catalog.of(@catalog.stacks) } else { copy @catalog },
    @layers,
    Set(),
  )
  _ = squashing.squash_deep_sites(edit workspace, max_depth)
  _ = sharing.share_additions(edit workspace, Policy { min_saving: template_file_size, max_depth })
  @catalog = @catalog.with_stacks(workspace.stacks)
  @layers = copy workspace.layers

  expect @catalog.stacks.map((name, _) => stacks.view(@stack(name))) == before
  expect @catalog.stacks.all((name, ids) => name.has('@') or ids.size <= max_depth)
}

// The space that the template's files take in layers that no restore point uses. A file that a site
// has kept, and its release hasn't, is the site's own.
fn Host.copied_bytes(self) -> Int {
  var kept = Set<(catalogs.LayerId, Text)>()
  for site in Cohort.everyone.sites() {
    release = stacks.view(@stack(@catalog.follows[site]))
    for path, node in stacks.view(@stack(site)) {
      if release.get(path) != node
          and indexes.holder(@layers, @catalog.stacks[site], path) is some(id) {
        kept.add((id, path))
      }
    }
  }

  points = @catalog.stacks.filter((name, _) => name.has('@'))
  copies = @catalog.layers_in_use().difference(Catalog.of(points).layers_in_use())
  template_file_size * copies.keys().sum(id => {
    @layers[id].entries.count((path, entry) => {
      entry is :file(content) and content.size == template_file_size and not kept.has((id, path))
    })
  })
}

table Cohort | step: Size | first: Size {
  everyone   | 1          | 0
  even       | 2          | 0
  odd        | 2          | 1
}

fn Cohort.sites(self) -> List<Site> {
  List.filled_by(site_count / @step, number => Site("site{@first + number * @step}"))
}

type Change = upload | edit_template | delete_file | replace_folder | save

type Round {
  changed_files: [u8; 2],
  drops_folder: Bool,
  takers: Cohort,
  customers: Cohort,
  change: Change,
  is_maintained: Bool,
}

fn template_path(number: Int) -> Str { template_paths[number % template_paths.size] }

fn Host.play(edit self, round: Round) {
  dropped: List<Str> = if round.drops_folder { ["b"] } else { [] }
  @seal("theme", dropped, round.changed_files.map(number => template_path(number)))
  release = @save("theme")
  @roll_out(release, round.takers.sites())
  for number, site in round.customers.sites() {
    match round.change {
      :upload => @seal(site, [], ["uploads/{@serial}"])
      :edit_template => @seal(site, [], [template_path(number + @serial)])
      :delete_file => @seal(site, [template_path(number)], ["uploads/{@serial}"])
      :replace_folder => @seal(site, ["c"], ["c/own"])
      :save => _ = @save(site)
    }
  }
}

table Limit | depth: Depth {
  two       | 2
  three     | 3
  five      | 5
  eight     | 8
}

test "whatever they've taken and changed, followers don't each keep their release's files" (
  rounds: [Round; 8],
  limit: Limit,
  was_blind: Bool,
  was_flattened: Bool,
) {
  set_time_limit(120s)
  var host = Host {}
  host.catalog.create("theme", none)
  host.seal("theme", [], template_paths)
  first = host.save("theme")
  for site in Cohort.everyone.sites() {
    host.catalog.create(site, first)
    host.catalog.follow(site, first)
  }

  for round in rounds {
    host.play(round)
    if round.is_maintained { host.maintain(limit.depth, is_blind: was_blind) }
  }

  if was_blind { host.maintain(limit.depth, is_blind: true) }
  if was_flattened { host.maintain(1) }
  host.maintain(limit.depth)

  // A release that's too deep may need a squashed copy, and its sites may copy as much again
  // between them. So may the template's own site. But the number of sites doesn't come into it.
  releases = Set.of(host.catalog.follows.values()).keys() + ["theme"]
  expect host.copied_bytes() <= 2 * releases.sum(name => stored_bytes([host.stack(name)]))
}

// A plugin is so large that sharing it is worth any copies of the template.
const plugin_size = 100_000_000

// Seals a plugin into a site, in one layer with settings of its own.
fn Host.install(edit self, site: Site, plugin: Int) {
  @serial += 1
  var files = samples.entries("plugins/{plugin}/settings={@serial}")
  files["plugins/{plugin}/code"] =
    :file(layers.Content { ..samples.content("plugin {plugin}"), size: plugin_size })
  asked = Changes { deletions: Set(), additions: Layer.holding(files) }
  @push(site, asked.layer_for(@stack(site)))
}

fn Host.copies_of(self, plugin: Int) -> Int {
  @catalog.layers_in_use().count(id => @layers[id].entries.has("plugins/{plugin}/code"))
}

// Some neighboring sites install a plugin.
type Wave { plugin: u8, first: u8, count: u8 }

test "however deep sites are, and whenever they install it, a large plugin is stored once" (
  updates: u8,
  rounds: [(Round, Wave); 5],
  limit: Limit,
  is_following: Bool,
) {
  set_time_limit(120s)
  var host = Host {}
  host.catalog.create("theme", none)
  host.seal("theme", [], template_paths)
  for update in 0..Int(updates) % 10 { host.seal("theme", [], [template_path(update)]) }
  first = host.save("theme")
  sites = Cohort.everyone.sites()
  for site in sites {
    host.catalog.create(site, first)
    host.catalog.follow(site, first)
  }

  // The limit allows a layer for each plugin, and one for all the rest.
  plugins = min(limit.depth - 1, 3)
  for (round, wave) in rounds {
    host.play(round)
    for number in 0..=Int(wave.count) % site_count {
      host.install(sites[(wave.first + number) % site_count], wave.plugin % plugins)
    }

    if not round.is_maintained { continue }
    host.maintain(limit.depth, is_blind: not is_following)
    for plugin in 0..plugins { expect host.copies_of(plugin) <= 1 }
  }
}
