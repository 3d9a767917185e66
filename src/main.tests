// These tests run the real main on a simulated machine.
import file_details
import random
import server/scenarios {
  CommandResult, check_all_or_nothing, main_host, read_file_bytes, remove_file, run_command,
  write_file,
}
import ./plain_merge
import ./samples { Place }
import ./command_tests/accidents {
  Fate, befall, damage, damage_last_byte, damage_report, mend_report,
}
import ./command_tests/harness {
  all_files, bundled_sites, failure, follower, not_new, ok, rehearsed, saved_stacks, seal_distinct,
  shop, store_bytes, top_layer, with_store,
}

// None of these is a folder.
fn mistyped() -> Str {
  each("stoer", "no/where", "edit/index.html", "edit/index.html/x", "s/typo")
}

test "a store that isn't there is refused by name" with scenarios {
  store = mistyped()
  command = each(
    "create blog",
    "seal shop edit",
    "seal shop .",
    "seal shop --delete /",
    "ls shop",
    "cat shop index.html",
    "export shop site",
    "save shop@one",
    "restore shop@one",
    "drop shop",
    "rename shop blog",
    "follow shop theme@v1",
    "unfollow shop",
    "rollout theme@v1",
    "rollout theme@v1 --dry-run",
    "sites",
    "layers shop",
    "check",
    "squash",
    "share",
    "gc",
    "maintain",
  )

  with_store(shop, () => expect_refused("{store} {command}", failure(1, "no such folder: {store}")))
}

fn expect_refused(command: Str, refusal: CommandResult) {
  before = (all_files(), all_folders())
  expect run_command(command) == refusal
  expect (all_files(), all_folders()) == before
}

fn all_folders() -> Map<Text, Bool> { main_host().edit_disk((edit disk) => copy disk.folders) }

test "an upload that isn't a folder is refused by name" with scenarios {
  upload = mistyped()
  with_store(shop, () => {
    expect_refused("s seal shop {upload} --delete /", failure(1, "no such folder: {upload}"))
  })
}

test "an export is refused by name if its folder is there, or its parent isn't" with scenarios {
  to = each("edit", "edit/", "theme/css", ".", "edit/index.html", "no/where", "edit/index.html/x")
  with_store(shop, () => {
    if each(false, true) { file_details.chmod("theme", 0o555) }
    expect_refused("s export shop {to}", not_new(to))
  })
}

test "a folder that's denied isn't taken for a mistyped one" with scenarios {
  (folder, command) =
    each(("s", "sites"), ("edit", "seal shop edit"), ("edit", "export shop edit/new"))
  with_store(shop, () => {
    file_details.chmod("./{folder}", 0)
    outcome = run_command("s {command}")
    expect outcome.exit_code == 3 and outcome.stderr.contains("denied")
  })
}

test "a mistyped path changes nothing, and the right one then works" with scenarios {
  with_store("create shop", () => {
    for (folder, photos) in [("upload", "albums"), ("moved", "photos")] {
      write_file("{folder}/index.html", "welcome\n")
      write_file("{folder}/{photos}/1.jpg", "photo\n")
    }

    expect ok("seal shop upload") == "sealed 3 entries, 14 bytes\n"
    expect run_command("s seal shop uplaod --delete /") == failure(1, "no such folder: uplaod")
    expect ok("seal shop moved --delete /") == "sealed 3 entries, 6 bytes\n"
    expect ok("ls shop -R") == "8 index.html\n- photos/\n6 photos/1.jpg\n"
  })
}

test "a follower that's squashed to one layer gets back nothing that it deleted" with scenarios {
  with_store("create theme", () => {
    write_file("v1/index.html", "welcome\n")
    write_file("v1/old.html", "old\n")
    write_file("v1/css/light.css", "light\n")
    write_file("own/css/dark.css", "dark\n")
    expect ok("seal theme v1") == "sealed 4 entries, 18 bytes\n"
    for command in ["save theme@v1", "create shop --follow theme@v1"] { expect ok(command) == "" }
    expect ok("seal shop own --delete css --delete old.html") == "sealed 3 entries, 5 bytes\n"
    expect ok("squash --max-depth 1") == "squashed 1 site\n"
    expect ok("ls shop -R") == "- css/\n5 css/dark.css\n8 index.html\n"
  })
}

// The third release adds css/dark.css and edits index.html, in one layer. The shop has edited
// index.html too, so it has taken a copy of css/dark.css. It has five layers.
fn with_conflicted_shop(scene: fn()) {
  second = "seal theme copy; save theme@v2; rollout theme@v2"
  with_store("{follower}; seal shop edit; {second}; seal shop --delete copy.html", () => {
    write_file("restyle/index.html", "hello")
    for command in ["seal theme restyle", "save theme@v3", "rollout theme@v3 --keep-own"] {
      _ = ok(command)
    }

    scene()
  })
}

test "a damaged release doesn't keep a sound follower from being squashed" with scenarios {
  with_conflicted_shop(() => {
    (id, fate) = (top_layer("theme@v3"), each(Fate.flipped, :overwritten, :lost))
    befall(id, fate)
    expect run_command("s squash --max-depth 4") == CommandResult {
      exit_code: 3,
      stdout: "squashed 1 site\n",
      stderr: damage_report(id, if fate == :flipped { [] } else { ["theme", `"theme@v3"`][..] }),
    }

    expect ok("sites").starts_with("shop 4 follows theme@v3\n")
    expect ok("cat shop css/dark.css") == "black" and ok("cat shop index.html") == "my shop"
  })
}

test "a follower doesn't trade its good copy of a file for its release's damaged one"
    with scenarios {
  with_conflicted_shop(() => {
    id = top_layer("theme@v3")
    size = read_file_bytes("s/layers/{id}")?.size else panic("there's no layer {id}")
    damage("s/layers/{id}", size - "khello".size, false)
    expect run_command("s squash --max-depth 4")
      == CommandResult { exit_code: 3, stdout: "squashed 1 site\n", stderr: mend_report(id) }
    expect ok("layers shop").contains(id) and ok("cat shop css/dark.css") == "black"
  })
}

test "a follower that keeps its copies because of damage is named, and the others give up theirs"
    with scenarios {
  with_conflicted_shop(() => {
    write_file("own/own.html", "mine")
    for command in ["create blog --from shop", "seal blog own"] { _ = ok(command) }
    for site in ["blog", "shop"] {
      write_file("{site}/index.html", "the {site}")
      _ = ok("seal {site} {site}")
    }

    _ = ok("squash --max-depth 1")
    id = top_layer("blog")
    damage_last_byte(id)
    outcome = run_command("s share --min-saving 1")
    expect outcome.exit_code == 3 and outcome.stderr == damage_report(id, ["blog"])
    expect saved_stacks()["blog"] == [id] and saved_stacks()["shop"].size > 1
    expect ok("cat blog css/dark.css") == "black" and ok("cat shop css/dark.css") == "black"
  })
}

test "a follower that can't go back to its damaged release is named, and stays readable"
    with scenarios {
  with_conflicted_shop(() => {
    (id, layers) = (top_layer("theme@v3"), ok("layers shop"))
    damage_last_byte(id)
    expect run_command("s share --max-depth 5 --min-saving 1") == CommandResult {
      exit_code: 3,
      stdout: "saved 0 bytes by sharing\n",
      stderr: damage_report(id, ["shop", "theme", `"theme@v3"`]),  // Nor can their layer be split.
    }

    expect ok("layers shop") == layers and ok("cat shop css/dark.css") == "black"
  })
}

const shop_reads: List<Text> = ["s ls shop -R", "s cat shop css/dark.css", "s cat shop index.html"]

// A failed read may rightly have it squashed where it stands, so the next test has the errors.
test "a follower is put back on its release whole or not at all" with scenarios {
  set_time_limit(120s)
  with_conflicted_shop(() => {
    command = "s maintain --max-depth {each(4, 5)} --min-saving 1"
    check_all_or_nothing(command, reads: shop_reads, except: [:error])
  })
}

test "on a failing disk, maintenance leaves a follower reading the same" with scenarios {
  set_time_limit(120s)
  with_conflicted_shop(() => {
    before = shop_reads.map(command => run_command(command))
    command = "s maintain --max-depth {each(4, 5)} --min-saving 1"
    _ = simulate(only: [:error], () => run_command(command))
    expect shop_reads.map(read_command => run_command(read_command)) == before
    _ = ok("check")
  })
}

// Takes 16 sites through ten releases and ten uploads, once each has edited `edits` of the
// template's files. After each round it calls `check` with the sites, their release and the
// distinct bytes so far.
fn take_ten_releases(edits: Size, check: fn([Text], Point, Int)) {
  var distinct = 0, rng = random.new(1)
  var template = List.filled_by(40, number => "part{number % 4}/{number}")
  sites = List.filled_by(16, number => "site{number}")
  seal_distinct("theme", template, 2000, edit distinct)
  _ = ok("save theme@v0")
  for site in sites {
    _ = ok("create {site} --follow theme@v0")
    rng.shuffle(edit template)
    if edits > 0 { seal_distinct(site, template[..edits], 2000, edit distinct) }
  }

  for version in 1..=10 {
    rng.shuffle(edit template)
    seal_distinct("theme", template[..4], 2000, edit distinct)
    for command in ["save theme@v{version}", "rollout theme@v{version} --keep-own"] {
      _ = ok(command)
    }

    for site in sites {
      seal_distinct(site, ["uploads/{version}"], 200, edit distinct)
    }

    check(sites, "theme@v{version}", distinct)
  }
}

test "rollouts and maintenance leave a store within twice its distinct bytes" with scenarios {
  set_time_limit(120s)
  with_store("create theme", () => {
    take_ten_releases(each(0, 3), (_, _, distinct) => {
      _ = ok("maintain --min-saving 2000")
      expect store_bytes() <= 2 * distinct
    })
  })
}

test "a store that has swollen is within twice its distinct bytes after one maintain"
    with scenarios {
  set_time_limit(120s)
  with_store("create theme", () => {
    take_ten_releases(each(0, 3), (sites, release, distinct) => {
      for site in sites { _ = ok("unfollow {site}") }
      for command in ["squash", "gc"] { _ = ok(command) }
      for site in sites { _ = ok("follow {site} {release}") }
      if release != "theme@v10" { return }

      listings = sites.map(site => ok("ls {site} -R"))
      expect store_bytes() > 3 * distinct
      expect ok("maintain --min-saving 2000").starts_with("squashed 0 sites\n")
      expect store_bytes() <= 2 * distinct and sites.map(site => ok("ls {site} -R")) == listings
      expect ok("maintain --min-saving 2000")
        == "squashed 0 sites\nsaved 0 bytes by sharing\nremoved 0 layers, 0 bytes\n"
    })
  })
}

// The blog has two layers, and the shop one. Both have the same plugin, with their own settings.
fn with_full_blog(scene: fn()) {
  with_store("create blog; create shop", () => {
    write_file("first/index.html", "welcome\n")
    write_file("first/plugins/old.php", "")
    for site in ["blog", "shop"] {
      write_file("for-{site}/plugins/cart.php", "the cart plugin\n")
      write_file("for-{site}/plugins/settings", "{site}\n")
    }

    expect ok("seal blog first") == "sealed 3 entries, 8 bytes\n"
    expect ok("seal blog for-blog --delete plugins") == "sealed 3 entries, 21 bytes\n"
    expect ok("seal shop for-shop") == "sealed 3 entries, 21 bytes\n"
    scene()
  })
}

test "a site at the depth limit shares a plugin" with scenarios {
  with_full_blog(() => {
    expect ok("share --max-depth 2 --min-saving 17") == "saved 0 bytes by sharing\n"
    expect ok("sites") == "blog 2\nshop 1\n"
    expect ok("share --max-depth 2 --min-saving 16") == "saved 16 bytes by sharing\n"
    expect ok("sites") == "blog 2\nshop 2\n"
    expect ok("ls blog -R") == "8 index.html\n- plugins/\n16 plugins/cart.php\n5 plugins/settings\n"
  })
}

// Three sites have a plugin and their own settings, in one layer on a template of two.
fn with_full_sites(option: Str, scene: fn()) {
  with_store("create theme; seal theme theme; seal theme restyle; save theme@v1", () => {
    write_file("plugin/cart.php", "the code of the cart plugin")
    for site in bundled_sites {
      write_file("plugin/settings", site)
      for command in ["create {site} {option} theme@v1", "seal {site} plugin"] { _ = ok(command) }
    }

    scene()
  })
}

const making_room = "maintain --max-depth 3 --min-saving 1"

test "making room counts as sharing, and changes nothing that's shown or followed" with scenarios {
  with_full_sites("--follow", () => {
    _ = ok("save ann@one")
    listing = ok("ls ann -R")

    // Two copies of the plugin's 27 bytes go. Each site copies css/dark.css, and ann its settings.
    expect ok(making_room).starts_with("squashed 0 sites\nsaved 36 bytes by sharing\n")
    expect ok("sites")
      == "ann 3 follows theme@v1\nann@one 4 follows theme@v1\n"
        + "bob 3 follows theme@v1\ncy 3 follows theme@v1\ntheme 2\ntheme@v1 2\n"
    for name in ["ann", "ann@one"] {
      expect ok("ls {name} -R") == listing and ok("cat {name} settings") == "ann"
    }
  })
}

test "a site whose own file is damaged is left out, and the others make room" with scenarios {
  with_full_sites(each("--follow", "--from"), () => {
    (id, layers) = (top_layer("cy"), ok("layers cy"))
    damage_last_byte(id)
    outcome = run_command("s {making_room}")
    expect outcome.exit_code == 3 and outcome.stderr == damage_report(id, ["cy"])
    expect outcome.stdout.contains("saved 22 bytes") and ok("layers cy") == layers
  })
}

test "sites stay as they are if making room needs a damaged file" with scenarios {
  with_full_sites(each("--follow", "--from"), () => {
    (id, before) = (top_layer("theme"), saved_stacks())
    damage_last_byte(id)
    outcome = run_command("s {making_room}")
    expect outcome.exit_code == 3 and outcome.stderr == damage_report(id, bundled_sites)
    expect outcome.stdout.contains("saved 0 bytes") and saved_stacks() == before
  })
}

test "a site that damage keeps from making room still shares what it has room for" with scenarios {
  with_full_sites(each("--follow", "--from"), () => {
    id = top_layer("theme")
    write_file("second/blog.php", "the blog plugin")
    for site in ["ann", "bob"] {
      write_file("second/title", "by {site}")
      _ = ok("seal {site} second")
    }

    _ = ok("squash --max-depth 3")
    damage_last_byte(id)
    expect run_command("s share --max-depth 4 --min-saving 1") == CommandResult {
      exit_code: 3,
      stdout: "saved 54 bytes by sharing\n",
      stderr: damage_report(id, []),
    }
  })
}

test "whatever fails while room is made, every site reads the same" with scenarios {
  set_time_limit(120s)
  with_full_sites("--follow", () => {
    reads: List<Text> = ["s sites", "s ls ann -R", "s cat bob cart.php", "s cat cy css/dark.css"]
    check_all_or_nothing("s {making_room}", reads: reads)
  })
}

// Starts 20 sites on a template of seven layers, with `option`, and takes them through five
// releases and uploads. In each round `pace` more of them install a plugin, and then it calls
// `check` with the distinct bytes so far.
fn spread_plugin(option: Str, pace: Size, check: fn(Int)) {
  var distinct = 0, rng = random.new(1)
  var template = List.filled_by(40, number => "part{number % 4}/{number}")
  sites = List.filled_by(20, number => "site{number}")
  for count in [40, 2, 2, 2, 2, 2, 2] {
    rng.shuffle(edit template)
    seal_distinct("theme", template[..count], 2000, edit distinct)
  }

  _ = ok("save theme@v0")
  for site in sites { _ = ok("create {site} {option} theme@v0") }
  for number in 0..8 {
    write_file("plugin/cart/{number}", "cart {number}".pad_end(2000))
  }

  distinct += 8 * 2000

  for round in 0..=5 {
    if round > 0 {
      rng.shuffle(edit template)
      seal_distinct("theme", template[..2], 2000, edit distinct)
      for command in ["save theme@v{round}", "rollout theme@v{round}"] { _ = ok(command) }
      for site in sites { seal_distinct(site, ["uploads/{round}"], 200, edit distinct) }
    }

    for number, site in sites {
      if number / pace != round { continue }
      write_file("plugin/cart/settings", site)
      _ = ok("seal {site} plugin")
      distinct += site.size
    }

    check(distinct)
  }
}

test "a plugin on a deep template leaves a store within twice its distinct bytes" with scenarios {
  set_time_limit(120s)
  with_store("create theme", () => {
    spread_plugin(each("--follow", "--from"), each(20, 4), distinct => {
      _ = ok("maintain --min-saving 4200")
      expect store_bytes() <= 2 * distinct
      expect saved_stacks().all((name, ids) => name.has('@') or ids.size <= 8)
    })
  })
}

// The model keeps a full copy of each site and restore point, with none for a folder.
type Tree = Map<Text, Text?>

table Customer | site: Str {
  ann          | "ann"
  bob          | "bob"
}

type Step =
  | seal(Customer, deletion: Place?, upload: Place, is_long: Bool)
  | delete(Customer, Place)
  | redeploy(Customer, without_file: Place)
  | copy_other(Customer)
  | save(Customer)
  | restore(Customer)
  | trade_names
  | maintain(is_shallow: Bool)

// Replaces the site's one restore point.
fn save_point<T: Copy + Owned>(edit model: Map<Text, T>, site: Str) {
  point = "{site}@point"
  if model.has(point) { _ = ok("drop {point}") }
  _ = ok("save {point}")
  model[point] = copy model[site]
}

fn restore_point<T: Copy + Owned>(edit model: Map<Text, T>, site: Str) {
  saved = model.get("{site}@point") else return
  _ = ok("restore {site}@point")
  model[site] = copy saved
}

// Gives each customer's site the other's name, by three renames.
fn trade_names<T>(edit model: Map<Text, T>) {
  for (site, new) in [("ann", "anna"), ("bob", "ann"), ("anna", "bob")] {
    expect ok("rename {site} {new}") == ""
    for ending in ["", "@point"] {
      if model.swap_remove("{site}{ending}") is some(moved) { model["{new}{ending}"] = moved }
    }
  }
}

// Returns none if the change should be refused.
fn changed(tree: Tree, deletion: Place?, upload: (Place, Str)?) -> Tree? {
  var next = copy tree
  if deletion is some(place) {
    if not tree.has(place.path) { return none }
    next.retain((path, _) => path != place.path and not path.starts_with("{place.path}/"))
  }

  (file, text) = upload else return next
  for folder in Place.all.filter(place => file.path.starts_with("{place.path}/")) {
    if next.put(folder.path, none) is some(some(_)) { return none }
  }

  if next.put(file.path, some(copy text)) is some(none) { return none }
  next
}

// The size of the files that `next` has, and that `tree` doesn't have with the same path and bytes.
fn new_bytes(tree: Tree, next: Tree) -> Int {
  var total = 0
  for path, node in next {
    if node is some(text) and tree.get(path) != some(node) { total += text.size }
  }

  total
}

fn expect_sealed(edit tree: Tree, arguments: Str, expected: Tree?) {
  depths = ok("sites")
  outcome = run_command("s seal {arguments}")
  expect outcome.exit_code == if expected is none { 1 } else { 0 }
  next = expected else return
  if next == tree {
    expect outcome.stdout == "nothing changed\n" and ok("sites") == depths
  } else {
    expect outcome.stdout.ends_with(", {new_bytes(tree, next)} bytes\n")
  }

  tree = next
}

fn expect_same(name: Str, tree: Tree) {
  var listing = ""
  for path in tree.keys().sorted() {
    listing += if tree[path] is some(text) { "{text.size} {path}\n" } else { "- {path}/\n" }
    if tree[path] is some(text) { expect ok("cat {name} {path}") == text }
  }

  expect ok("ls {name} -R") == listing
}

test "any run of commands agrees with keeping full copies" (steps: List<Step>) with scenarios {
  set_time_limit(120s)
  with_store("create ann; create bob", () => {
    var model = Map.of(Customer.all, customer => (copy customer.site, Tree()))
    for number, step in steps {
      match step {
        :seal(customer, deletion, file, is_long) => {
          text = if is_long { "a longer text" } else { "short" }
          write_file("upload{number}/{file.path}", text)
          option = if deletion is some(place) { "--delete {place.path}" } else { "" }
          expected = changed(model[customer.site], deletion, (file, text))
          expect_sealed(
            edit model[customer.site],
            "{customer.site} upload{number} {option}",
            expected,
          )
        }
        :delete(customer, place) => {
          expected = changed(model[customer.site], place, none)
          expect_sealed(
            edit model[customer.site],
            "{customer.site} --delete {place.path}",
            expected,
          )
        }
        :redeploy(customer, file) => {
          _ = ok("export {customer.site} upload{number}")
          var expected = copy model[customer.site]
          if expected.get(file.path) is some(some(_)) {
            remove_file("upload{number}/{file.path}")
            _ = expected.swap_remove(file.path)
          }

          arguments = "{customer.site} upload{number} --delete /"
          expect_sealed(edit model[customer.site], arguments, expected)
        }
        :copy_other(customer) => {
          other = if customer == :ann { "bob" } else { "ann" }
          if model.swap_remove("{customer.site}@point") is not none {
            _ = ok("drop {customer.site}@point")
          }

          _ = ok("drop {customer.site}")
          _ = ok("create {customer.site} --from {other}")
          model[customer.site] = copy model[other]
        }
        :save(customer) => save_point(edit model, customer.site)
        :restore(customer) => restore_point(edit model, customer.site)
        :trade_names => trade_names(edit model)
        :maintain(is_shallow) => {
          _ = ok("maintain --min-saving 1 --max-depth {if is_shallow { 2 } else { 4 }}")
          for name, tree in model { expect_same(name, tree) }
        }
      }
    }

    for name, tree in model { expect_same(name, tree) }
  })
}

type Release = v1 | v2 | v3

// Puts a file at a place, or with no text deletes what's there.
data Edit { place: Place, text: Bool? }

// Seals the edits that can be made.
fn seal_edits(edit tree: Tree, site: Str, edits: [Edit]) {
  for change in edits.first_items(3) {
    deletion = if tree.has(change.place.path) { some(change.place) } else { none }
    text = if change.text == true { "a longer text" } else { "short" }
    var arguments = if deletion is none { "" } else { "--delete {change.place.path}" }
    if change.text is some(is_long) {
      folder = "upload-{change.place.name}-{is_long}"
      write_file("{folder}/{change.place.path}", text)
      arguments += " {folder}"
    }

    tree = changed(tree, deletion, change.text.map(_ => (change.place, text))) else continue
    _ = ok("seal {site} {arguments}")
  }
}

data Follower { tree: Tree, release: Release? }

type FollowerStep =
  | seal(Customer, List<Edit>)
  | follow(Customer, Release?)
  | save(Customer)
  | restore(Customer)
  | trade_names
  | rename_template
  | maintain
  | rollout(Release, keeps_own: Bool)

fn expect_rollout(
  edit model: Map<Text, Follower>,
  template: Str,
  releases: Map<Release, Tree>,
  release: Release,
  keeps_own: Bool,
) {
  var stdout = "", updated = 0, held_back = 0, gainers = Set<Text>()
  for customer in Customer.all {
    site = customer.site
    base = model[site].release else continue
    if base == release { continue }
    (tree, conflicts) =
      plain_merge.merged(releases[base], releases[release], model[site].tree, none)
    for path in conflicts { stdout += "{site} conflict {path}\n" }
    if conflicts.is_empty() or keeps_own {
      if tree != model[site].tree { gainers.add(site) }
      model[site] = Follower { tree, release }
      stdout += "{site} updated\n"
      updated += 1
    } else {
      stdout += "{site} held back\n"
      held_back += 1
    }
  }

  before = saved_stacks()
  expect rehearsed("{template}@{release.name} {if keeps_own { "--keep-own" } else { "" }}")
    == CommandResult {
      exit_code: if held_back > 0 { 1 } else { 0 },
      stdout: "{stdout}{updated} updated, {held_back} held back\n",
    }

  for name, stack in saved_stacks() {
    expect stack[..stack.size - if gainers.has(name) { 1 } else { 0 }] == before[name]
  }
}

test "any run of rollouts agrees with keeping full copies" (
  versions: [(Edit, List<Edit>); 3],
  own: [List<Edit>; 2],
  steps: List<FollowerStep>,
  keeps_own_at_last: Bool,
) with scenarios {
  set_time_limit(120s)
  with_store("create theme", () => {
    var theme = Tree(), releases = Map<Release, Tree>(), model = Map<Text, Follower>()
    for at, release in Release.all {
      seal_edits(edit theme, "theme", [versions[at].0] + versions[at].1)
      _ = ok("save theme@{release.name}")
      releases[release] = copy theme
    }

    for at, customer in Customer.all {
      _ = ok("create {customer.site} --follow theme@v1")
      model[customer.site] = Follower { tree: releases[:v1], release: :v1 }
      seal_edits(edit model[customer.site].tree, customer.site, own[at])
    }

    var template = "theme"
    for step in steps.first_items(8) + [FollowerStep.rollout(:v3, keeps_own_at_last)] {
      match step {
        :seal(customer, edits) => seal_edits(edit model[customer.site].tree, customer.site, edits)
        :follow(customer, choice) => {
          _ = ok(
            if choice is some(release) {
              "follow {customer.site} {template}@{release.name}"
            } else {
              "unfollow {customer.site}"
            }
          )
          model[customer.site].release = choice
        }
        :save(customer) => save_point(edit model, customer.site)
        :restore(customer) => restore_point(edit model, customer.site)
        :trade_names => trade_names(edit model)
        :rename_template => {
          expect ok("rename {template} {template}2") == ""
          template += "2"
        }
        :maintain => _ = ok("maintain --min-saving 1 --max-depth 3")
        :rollout(release, keeps_own) =>
          expect_rollout(edit model, template, releases, release, keeps_own)
      }
    }

    for line in ok("sites").lines() {
      name = line.cut(' ').0
      expected = model.get(name) else continue
      expect_same(name, expected.tree)
      expect line.cut_text(" follows {template}@").1
        == expected.release.map(release => release.name)
    }
  })
}
