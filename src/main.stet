// The sitestore command: its arguments, what it prints and its exit codes.
import cli
import codec
import error
import file_changes
import io
import printf
import system
import ./catalog_files
import ./catalogs { LayerId, Name, NameError, Point, Site }
import ./changes { Conflict }
import ./garbage
import ./layers { Layer }
import ./operands { OperandError }
import ./rollouts { Report, Request }
import ./sharing { Policy, Saving }
import ./site_paths
import ./sites { PathError }
import ./squashing { Depth }
import ./stores { Damage, Store, StoreError, Trouble }
import ./uploads { UploadError }

// These are the only ways in which a command writes, replaces or removes a file.
claim never uses files except [
  files.read,
  catalog_files.save_catalog,
  Store.save_layer,
  garbage.remove_layer,
  file_changes.remove_temps,
  sites.export,
  io.Folder.open_or_create,
  io.Folder.open_to_edit,
  io.Folder.make_folders,
  io.Folder.lock,
  io.Folder.sync,
  io.Folder.sync_all,
]

// Each of these callers has a claim that says when it may.
claim never uses catalog_files.save_catalog except [stores.init, stores.change, garbage.collect]
claim never uses Store.save_layer except [Store.write_layer, Store.adopt, Store.supply]
claim never uses io.Folder.remove except [garbage.remove_layer]
claim never uses garbage.remove_layer except [garbage.collect]

// Only gc clears away unfinished files.
claim never uses file_changes.remove_temps except [garbage.collect]

// A catalog is changed only by its own methods, or by adopting a workspace that looks the same.
claim never uses catalogs.Catalog.of except [stores.init]
claim never uses catalogs.Catalog.with_stacks except [Store.adopt]

// Keeps hosted sites as stacks of immutable layers. A NAME is a SITE or a SITE@POINT.
data Arguments { store: cli.File, command: Command }

type Command =
  | init  // make an empty store
  | create(site: Site, Create)  // start a site
  | seal(site: Site, folder: cli.File?, Seal)  // add FOLDER's files to a site, as a new layer
  | ls(name: Name, path: SitePath?, Ls)  // list a folder
  | cat(name: Name, path: SitePath)  // print a file
  | export(name: Name, folder: cli.File)  // write all of a site's files to a new folder
  | save(point: Point)  // save a restore point, named SITE@POINT
  | restore(point: Point)  // put a site back as it was at SITE@POINT
  | drop(name: Name)  // forget a site or a restore point
  | rename(site: Site, new: Site)  // give a site and its restore points a new name
  | follow(site: Site, release: Point)  // record that a site is built on another's restore point
  | unfollow(site: Site)  // forget which release a site is built on
  | rollout(release: Point, site: List<Site>, Rollout)  // update a template's sites to a release
  | sites  // list the sites and restore points, each with its depth and what it follows
  | layers(name: Name)  // list a stack's layers, from the top down
  | check  // read every layer that's in use, and list the damaged ones
  | squash(Squash)  // squash the sites that have too many layers
  | share(Share)  // move identical additions into shared layers
  | gc  // remove the layers that no site or restore point uses
  | maintain(Share)  // squash, share and gc

data Create {
  from: Name?,     // start with the layers of this site or restore point
  follow: Point?,  // start with the layers of this restore point, and follow it
} where from is none or follow is none, "--from and --follow can't be given together"

data Seal {
  delete: List<Deletion>,  // first delete this file or folder, or with / everything
}

data Ls {
  recursive: Bool,  // list the folders beneath it too
}

data Rollout {
  keep_own: Bool,  // update a site that has conflicts too, and leave those paths as they are
  dry_run: Bool,   // say what would happen, and change nothing
}

const default_max_depth = 8

data Squash {
  max_depth: Depth = default_max_depth,  // the most layers that a site should have
}

data Share {
  max_depth: Depth = default_max_depth,  // the most layers that a site should have
  min_saving: Saving = 1 << 20,          // the fewest bytes that a shared layer has to save
}

type SitePath = Text where site_paths.parse(it) is not none, "can't have . or .. in it"

// An empty path would mean the whole site, and it's what a script's unset variable gives.
type Deletion = SitePath where not it.is_empty(), "the path is empty"

Arguments is cli.Cli { store as "STORE", command as "COMMAND" }
Create is cli.Cli { from as "--from NAME", follow as "--follow RELEASE" }
Seal is cli.Cli { delete as "--delete PATH" }
Ls is cli.Cli { recursive as "-R --recursive" }

fn canonical(path: SitePath) -> Text {
  site_paths.parse(path) else panic("its type says it parses")
}

// Returns the exit code of a command that ran to its end.
fn run(path: Path, command: Command) -> u8 {
  // A mistyped store is refused by name here, before a command can take it for a disk's failure.
  if command is not :init { operands.require_folder(path) }

  var exit_code: u8 = 0
  match command {
    :init => stores.init(path)
    :create(site, options) => stores.change(path, (edit store) => {
      if options.follow is some(release) {
        store.catalog.create(site, release)
        store.catalog.follow(site, release)
      } else {
        store.catalog.create(site, options.from)
      }
    })
    :seal(site, folder, options) => seal(path, site, options.delete, folder?.path())
    :ls(name, folder, options) => stores.read(path, (edit store) => {
      print_listing(sites.list(edit store, name, canonical(folder else "/"), options.recursive))
    })
    :cat(name, file) => stores.read(path, (edit store) => {
      io.with_stdout(add => sites.read_file(edit store, name, canonical(file), add))
    })
    :export(name, folder) =>
      stores.read(path, (edit store) => sites.export(edit store, name, folder.path()))
    :save(point) => stores.change(path, (edit store) => store.catalog.save_point(point))
    :restore(point) => stores.change(path, (edit store) => store.catalog.restore(point))
    :drop(name) => stores.change(path, (edit store) => store.catalog.drop(name))
    :rename(site, new) => rename(path, site, new)
    :follow(site, release) =>
      stores.change(path, (edit store) => store.catalog.follow(site, release))
    :unfollow(site) => stores.change(path, (edit store) => store.catalog.unfollow(site))
    :rollout(release, named, options) => {
      request = Request { release, sites: named, keeps_own: options.keep_own }
      exit_code = report_rollout(roll_out(path, request, options.dry_run))
    }
    :sites => stores.read(path, (edit store) => print_sites(store.catalog))
    :layers(name) => stores.read(path, (edit store) => print_layers(edit store, name))
    :check => stores.read(path, (edit store) => check_layers(store))
    :squash(options) => exit_code = squash(path, options.max_depth)
    :share(options) => exit_code = share(path, options)
    :gc => collect_garbage(path)
    :maintain(options) => exit_code = maintain(path, options)
  }

  // This fails if any output was lost. It comes last, so that a full log can't keep gc from
  // running.
  io.with_stdout(_ => {})
  exit_code
}

fn seal(path: Path, site: Site, deletions: [Deletion], folder: Path?) {
  upload = folder.map(found => uploads.open(found, store: path))
  sealed = stores.change(path, (edit store) => {
    sites.seal(edit store, site, deletions.map(canonical), upload)
  })

  print(if sealed is some(layer) { "sealed {summary(layer)}" } else { "nothing changed" })
}

fn rename(path: Path, site: Site, new: Site) {
  // It reads and writes only the catalog.
  claim never uses files except [
    catalog_files.load_catalog,
    catalog_files.save_catalog,
    io.Folder.open_to_edit,
    io.Folder.lock,
    io.Folder.sync_all,
  ]

  stores.change(path, (edit store) => store.catalog.rename(site, new))
}

fn roll_out(path: Path, request: Request, is_dry_run: Bool) -> Report {
  claim if is_dry_run {
    Store.save_layer never called and catalog_files.save_catalog never called
  }

  if not is_dry_run {
    return stores.change(path, (edit store) => rollouts.roll_out(edit store, request))
  }

  var foreseen = Report {}
  stores.read(path, (edit store) => { foreseen = rollouts.dry_run(edit store, request) })
  foreseen
}

// Returns the exit code.
fn report_rollout(rollout: Report) -> u8 {
  for site in rollout.outcomes.keys().sorted() {
    outcome = rollout.outcomes[site]
    for conflict in outcome.conflicts.keys().sorted() { print("{site} conflict {conflict}") }
    print(if outcome.verdict is :held_back { "{site} held back" } else { "{site} updated" })
  }

  held_back = rollout.outcomes.count((_, outcome) => outcome.verdict is :held_back)
  updated = rollout.outcomes.size - held_back
  print("{updated.with_commas()} updated, {held_back.with_commas()} held back")
  max(report_damage(rollout.damage), if held_back > 0 { refused } else { 0 })
}

fn maintain(path: Path, options: Share) -> u8 {
  squash_code = tolerate_full_disk(() => squash(path, options.max_depth))
  share_code = tolerate_full_disk(() => share(path, options))
  collect_garbage(path)
  max(squash_code, share_code)
}

// A full disk mustn't stop `maintain` before gc, which is the only step that makes room.
fn tolerate_full_disk<E>(step: fn() -> u8 fails E | io.Error) -> u8 {
  step() catch io.Error(failure) {
    if failure.reason != :full { fail failure }
    report(disk_trouble, "{failure}")
  }
}

fn squash(path: Path, max_depth: Depth) -> u8 {
  (count, damage) = stores.change(path, (edit store) => {
    store.rearrange((edit workspace) => squashing.squash_deep_sites(edit workspace, max_depth))
  })

  print("squashed {count.with_noun("site", "sites")}")
  report_damage(damage)
}

fn share(path: Path, options: Share) -> u8 {
  policy = Policy { min_saving: options.min_saving, max_depth: options.max_depth }
  (saved, damage) = stores.change(path, (edit store) => {
    store.rearrange((edit workspace) => sharing.share_additions(edit workspace, policy))
  })

  print("saved {byte_count(saved)} by sharing")
  report_damage(damage)
}

// Returns the exit code of a step that met this damage.
fn report_damage(damage: Damage) -> u8 {
  for id, trouble in damage.layers { _ = report_layer(id, trouble) }
  for name in damage.left_out.keys().sorted() { _ = report(disk_trouble, "left out {name}") }
  if damage.layers.is_empty() { 0 } else { disk_trouble }
}

fn report_layer(id: LayerId, trouble: Trouble) -> u8 {
  problem: LogLine = match trouble {
    :damaged => "is damaged or missing"
    :unreadable(failure) => "can't be read: {failure}"
    :unwritable(failure) => "can't be mended: {failure}"
    :mended => "was damaged or missing, and has been mended"
  }

  report(disk_trouble, "layer {system.unquoted_line(codec.hex(id))} {problem}")
}

fn collect_garbage(path: Path) {
  removed = garbage.collect(path)
  print("removed {removed.layers.with_noun("layer", "layers")}, {byte_count(removed.bytes)}")
}

fn summary(layer: Layer) -> Text {
  "{layer.entries.size.with_noun("entry", "entries")}, {byte_count(layer.file_bytes())}"
}

fn byte_count(count: Int) -> Text { count.with_noun("byte", "bytes") }

fn print_listing(nodes: Map<Text, layers.Node>) {
  for path in nodes.keys().sorted() {
    match nodes[path] {
      :file(content) => print("{content.size} {path}")
      :folder => print("- {path}/")
    }
  }
}

fn print_sites(catalog: catalogs.Catalog) {
  for name in catalog.stacks.keys().sorted() {
    following = if catalog.follows.get(name) is some(release) { " follows {release}" } else { "" }
    print("{name} {catalog.stacks[name].size}{following}")
  }
}

fn print_layers(edit store: Store, name: Str) {
  for id in store.catalog.stack(name).reversed() {
    print("{codec.hex(id)} {summary(store.layer(id))}")
  }
}

type CheckFailed {}

fn check_layers(store: Store) {
  ids = store.catalog.layers_in_use().keys()
  var is_sound = true
  for id in ids {
    damage = describe_damage(store, id) else continue
    print("{codec.hex(id)} {damage} used by {store.catalog.users(id).join(" ")}")
    is_sound = false
  }

  if not is_sound { fail CheckFailed {} }
  print("checked {ids.size.with_noun("layer", "layers")}")
}

fn describe_damage(store: Store, id: LayerId) -> Text? {
  is_intact = store.is_intact(id) catch failure {
    _ = report(disk_trouble, "{failure}")
    return "can't be read, and is"
  }

  if is_intact { none } else { "is damaged, and" }
}

// Customers choose the names of their files, and a name mustn't pass for two lines.
fn print(line: Str) { Console.print(printf.replace_control_chars(line)) }

// The exit codes. A wrong command line exits with 2.
const refused: u8 = 1
const disk_trouble: u8 = 3

fn report(code: u8, message: LogLine) -> u8 { io.report(code, "sitestore: {message}") }

fn main() -> u8 {
  arguments = cli.read<Arguments>("sitestore") catch e { return cli.report(e) }
  run(arguments.store.path(), arguments.command) catch e {
    match e {
      NameError(:unknown(name)) => report(refused, "no such site or restore point: {name}")
      NameError(:taken(name)) => report(refused, "the name {name} is taken")
      NameError(:has_points(site)) =>
        report(refused, "a dropped site named {site} still has restore points")
      NameError(:own_point(point)) =>
        report(refused, "a site can't follow its own restore point: {point}")
      NameError(:followed(release, follower)) =>
        report(refused, "{follower} still follows {release}")
      NameError(:not_following(site, template)) =>
        report(refused, "{site} doesn't follow a release of {template}")
      OperandError(:no_folder(path)) => report(refused, "no such folder: {path}")
      OperandError(:not_new(path)) =>
        report(refused, "an export needs a new name, in a folder that exists: {path}")
      PathError(:missing(path)) => report(refused, "no such file or folder: {path}")
      PathError(:is_folder(path)) => report(refused, "not a file, but a folder: {path}")
      Conflict(:nothing_to_delete(path)) => report(refused, "nothing to delete at {path}")
      Conflict(:wrong_kind(path)) =>
        report(refused, "to change {path} between a file and a folder, --delete it too")
      UploadError(:special_file(path)) => report(refused, "not a regular file or a folder: {path}")
      UploadError(:reserved_name(path)) =>
        report(refused, "this name is kept for unfinished exports: {path}")
      UploadError(:too_deep(path)) =>
        report(refused, "too deep, with more than {uploads.max_names} names: {path}")
      UploadError(:overlaps_store) => report(refused, "that folder overlaps the store")
      UploadError(:changed(path)) => report(
        refused,
        "the upload changed while it was being read: {if path.is_empty() { "." } else { path }}",
      )
      StoreError(:not_a_store) => report(refused, "that folder isn't a store")
      StoreError(:not_empty) => report(refused, "a new store needs an empty folder")
      StoreError(:damaged_catalog) => report(disk_trouble, "the catalog is damaged")
      StoreError(:damaged_layer(id)) => report_layer(id, :damaged)
      CheckFailed(_) => report(disk_trouble, "the store is damaged")
      error.Error(failure) => report(disk_trouble, "can't export: {failure}")
      io.Error(failure) => report(disk_trouble, "{failure}")
    }
  }
}
