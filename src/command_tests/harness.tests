// Runs the real main on a simulated machine. These are the stores that the tests in this folder
// start from, and their ways to look at one.
import bytes
import codec
import sim
import server/scenarios { CommandResult, main_host, read_file_bytes, run_command, write_file }
import ../catalogs
import ../main

// Runs a command that has to succeed, on the store "s", and returns what it prints.
pub fn ok(command: Str) -> Text {
  outcome = run_command("s {command}")
  expect outcome.exit_code == 0 and outcome.stderr == ""
  outcome.stdout
}

pub fn failure(exit_code: u8, message: Str) -> CommandResult {
  CommandResult { exit_code, stderr: "sitestore: {message}\n" }
}

pub const sample_files: List<(Str, Str)> = [
  ("theme/index.html", "welcome"),
  ("theme/css/main.css", "body"),
  ("theme/css/print.css", "page"),
  ("edit/index.html", "my shop"),
  ("restyle/css/dark.css", "black"),
  ("copy/copy.html", "welcome"),
]

// Runs `scene` on a store that has been through `commands`, which have semicolons between them.
pub fn with_store(commands: Str, scene: fn()) {
  scenarios.run(main.main, autostart: false, () => {
    for (path, text) in sample_files { write_file(path, text) }
    for command in "init; {commands}".split(';') { _ = ok(command) }
    scene()
  })
}

pub const shop = "create theme; seal theme theme; create shop --from theme"

// The theme's index.html is the last file in its layer, and copy.html has the same bytes.
pub const copied_page = "{shop}; seal shop copy"

// Both sites add css/dark.css, one of them in place of the theme's folder.
pub const twins = "{shop}; seal shop restyle --delete css; create blog --from theme; "
  + "seal blog restyle --delete index.html"

pub const follower = "create theme; seal theme theme; save theme@v1; create shop --follow theme@v1"

// The second release edits index.html, deletes css/print.css and adds css/dark.css.
pub const released = "{follower}; create blog --from shop; seal theme edit --delete css/print.css; "
  + "seal theme restyle; save theme@v2"

pub const both_updated = "blog updated\nshop updated\n2 updated, 0 held back\n"

pub const bundled_sites = ["ann", "bob", "cy"]

// Runs `first`, and pauses it to run `second`, before each of its file operations in turn. It has
// to have fewer than `limit` of those. The second result is none if `first` ended without a pause.
pub fn pause_at_each_operation<A, B>(
  limit: Int,
  first: concurrent fn() -> A,
  second: concurrent fn() -> B,
  max_pause: Duration = 1m,
) -> (A, B?) {
  operation = each(1..=limit)
  results = sim.pause_at_file_operation(operation, max_pause, first, _ => second())
  if operation == limit { expect results.1 is none }  // So no operation was left out.
  results
}

pub fn outcome_of(process: scenarios.HostProcess) -> CommandResult {
  exit_code = process.wait_for_exit(1m) else panic("the command didn't end")
  CommandResult { exit_code, stdout: process.stdout(), stderr: process.stderr() }
}

pub fn not_new(path: Str) -> CommandResult {
  failure(1, "an export needs a new name, in a folder that exists: {path}")
}

// Returns a path with this many names.
pub fn nested(names: Int) -> Text { "d/".repeat(names - 1) + "f" }

pub fn top_layer(name: Str) -> Text { ok("layers {name}").cut(' ').0 }

// Returns each name's layers, from the catalog, since a damaged site can't list its own.
pub fn saved_stacks() -> Map<Text, List<Text>> {
  saved = read_file_bytes("s/catalog") else panic("there's no catalog")
  catalog = bytes.try_decode<catalogs.Catalog>(saved[32..]) else panic("the catalog is damaged")
  Map.of(catalog.stacks.keys(), name => (copy name, catalog.stacks[name].map(id => codec.hex(id))))
}

pub fn all_files() -> Map<Text, List<u8>> { main_host().edit_disk((edit disk) => copy disk.files) }

pub fn layer_file_count() -> Int {
  main_host().edit_disk((edit disk) => disk.files.count((path, _) => path.starts_with("s/layers/")))
}

// Runs a rollout, after a dry run that has to say the same and write nothing.
pub fn rehearsed(arguments: Str) -> CommandResult {
  before = all_files()
  foreseen = run_command("s rollout {arguments} --dry-run")
  expect all_files() == before
  expect run_command("s rollout {arguments}") == foreseen
  foreseen
}

// Seals files whose bytes are like no other's, and adds their size to `distinct`.
pub fn seal_distinct(site: Str, paths: [Text], size: Size, edit distinct: Int) {
  folder = "upload{distinct}"
  for path in paths {
    write_file("{folder}/{path}", "{distinct}".pad_end(size))
    distinct += size
  }

  _ = ok("seal {site} {folder}")
}

pub fn store_bytes() -> Int {
  all_files().filter((path, _) => path.starts_with("s/")).values().sum(contents => contents.size)
}
