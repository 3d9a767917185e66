// Generated runs of commands, compared with models that keep a full copy of each site.
import server/scenarios { CommandResult, remove_file, run_command, write_file }
import ../plain_merge
import ../samples { Place }
import ./harness { ok, rehearsed, saved_stacks, with_store }

// The model keeps a full copy of each site and restore point, with none for a folder.
type Tree = Map<Text, Text?>

table Customer | site: Str {
  ann          | "ann"
  bob          | "bob"
}

type Step =
  | seal(Customer, deletion: Place?, upload: Place, is_long: Bool)
  | delete(Customer, Place)
  | redeploy(Customer, without_file: Place)
  | copy_other(Customer)
  | save(Customer)
  | restore(Customer)
  | trade_names
  | maintain(is_shallow: Bool)

// Replaces the site's one restore point.
fn save_point<T: Copy + Owned>(edit model: Map<Text, T>, site: Str) {
  point = "{site}@point"
  if model.has(point) { _ = ok("drop {point}") }
  _ = ok("save {point}")
  model[point] = copy model[site]
}

fn restore_point<T: Copy + Owned>(edit model: Map<Text, T>, site: Str) {
  saved = model.get("{site}@point") else return
  _ = ok("restore {site}@point")
  model[site] = copy saved
}

// Gives each customer's site the other's name, by three renames.
fn trade_names<T>(edit model: Map<Text, T>) {
  for (site, new) in [("ann", "anna"), ("bob", "ann"), ("anna", "bob")] {
    expect ok("rename {site} {new}") == ""
    for ending in ["", "@point"] {
      if model.swap_remove("{site}{ending}") is some(moved) { model["{new}{ending}"] = moved }
    }
  }
}

// Returns none if the change should be refused.
fn changed(tree: Tree, deletion: Place?, upload: (Place, Str)?) -> Tree? {
  var next = copy tree
  if deletion is some(place) {
    if not tree.has(place.path) { return none }
    next.retain((path, _) => path != place.path and not path.starts_with("{place.path}/"))
  }

  (file, text) = upload else return next
  for folder in Place.all.filter(place => file.path.starts_with("{place.path}/")) {
    if next.put(folder.path, none) is some(some(_)) { return none }
  }

  if next.put(file.path, some(copy text)) is some(none) { return none }
  next
}

// The size of the files that `next` has, and that `tree` doesn't have with the same path and bytes.
fn new_bytes(tree: Tree, next: Tree) -> Int {
  var total = 0
  for path, node in next {
    if node is some(text) and tree.get(path) != some(node) { total += text.size }
  }

  total
}

fn expect_sealed(edit tree: Tree, arguments: Str, expected: Tree?) {
  depths = ok("sites")
  outcome = run_command("s seal {arguments}")
  expect outcome.exit_code == if expected is none { 1 } else { 0 }
  next = expected else return
  if next == tree {
    expect outcome.stdout == "nothing changed\n" and ok("sites") == depths
  } else {
    expect outcome.stdout.ends_with(", {new_bytes(tree, next)} bytes\n")
  }

  tree = next
}

fn expect_same(name: Str, tree: Tree) {
  var listing = ""
  for path in tree.keys().sorted() {
    listing += if tree[path] is some(text) { "{text.size} {path}\n" } else { "- {path}/\n" }
    if tree[path] is some(text) { expect ok("cat {name} {path}") == text }
  }

  expect ok("ls {name} -R") == listing
}

test "any run of commands agrees with keeping full copies" (steps: List<Step>) with scenarios {
  set_time_limit(120s)
  with_store("create ann; create bob", () => {
    var model = Map.of(Customer.all, customer => (copy customer.site, Tree()))
    for number, step in steps {
      match step {
        :seal(customer, deletion, file, is_long) => {
          text = if is_long { "a longer text" } else { "short" }
          write_file("upload{number}/{file.path}", text)
          option = if deletion is some(place) { "--delete {place.path}" } else { "" }
          expected = changed(model[customer.site], deletion, (file, text))
          expect_sealed(
            edit model[customer.site],
            "{customer.site} upload{number} {option}",
            expected,
          )
        }
        :delete(customer, place) => {
          expected = changed(model[customer.site], place, none)
          expect_sealed(
            edit model[customer.site],
            "{customer.site} --delete {place.path}",
            expected,
          )
        }
        :redeploy(customer, file) => {
          _ = ok("export {customer.site} upload{number}")
          var expected = copy model[customer.site]
          if expected.get(file.path) is some(some(_)) {
            remove_file("upload{number}/{file.path}")
            _ = expected.swap_remove(file.path)
          }

          arguments = "{customer.site} upload{number} --delete /"
          expect_sealed(edit model[customer.site], arguments, expected)
        }
        :copy_other(customer) => {
          other = if customer == :ann { "bob" } else { "ann" }
          if model.swap_remove("{customer.site}@point") is not none {
            _ = ok("drop {customer.site}@point")
          }

          _ = ok("drop {customer.site}")
          _ = ok("create {customer.site} --from {other}")
          model[customer.site] = copy model[other]
        }
        :save(customer) => save_point(edit model, customer.site)
        :restore(customer) => restore_point(edit model, customer.site)
        :trade_names => trade_names(edit model)
        :maintain(is_shallow) => {
          _ = ok("maintain --min-saving 1 --max-depth {if is_shallow { 2 } else { 4 }}")
          for name, tree in model { expect_same(name, tree) }
        }
      }
    }

    for name, tree in model { expect_same(name, tree) }
  })
}

type Release = v1 | v2 | v3

// Puts a file at a place, or with no text deletes what's there.
data Edit { place: Place, text: Bool? }

// Seals the edits that can be made.
fn seal_edits(edit tree: Tree, site: Str, edits: [Edit]) {
  for change in edits.first_items(3) {
    deletion = if tree.has(change.place.path) { some(change.place) } else { none }
    text = if change.text == true { "a longer text" } else { "short" }
    var arguments = if deletion is none { "" } else { "--delete {change.place.path}" }
    if change.text is some(is_long) {
      folder = "upload-{change.place.name}-{is_long}"
      write_file("{folder}/{change.place.path}", text)
      arguments += " {folder}"
    }

    tree = changed(tree, deletion, change.text.map(_ => (change.place, text))) else continue
    _ = ok("seal {site} {arguments}")
  }
}

data Follower { tree: Tree, release: Release? }

type FollowerStep =
  | seal(Customer, List<Edit>)
  | follow(Customer, Release?)
  | save(Customer)
  | restore(Customer)
  | trade_names
  | rename_template
  | maintain
  | rollout(Release, keeps_own: Bool)

fn expect_rollout(
  edit model: Map<Text, Follower>,
  template: Str,
  releases: Map<Release, Tree>,
  release: Release,
  keeps_own: Bool,
) {
  var stdout = "", updated = 0, held_back = 0, gainers = Set<Text>()
  for customer in Customer.all {
    site = customer.site
    base = model[site].release else continue
    if base == release { continue }
    (tree, conflicts) =
      plain_merge.merged(releases[base], releases[release], model[site].tree, none)
    for path in conflicts { stdout += "{site} conflict {path}\n" }
    if conflicts.is_empty() or keeps_own {
      if tree != model[site].tree { gainers.add(site) }
      model[site] = Follower { tree, release }
      stdout += "{site} updated\n"
      updated += 1
    } else {
      stdout += "{site} held back\n"
      held_back += 1
    }
  }

  before = saved_stacks()
  expect rehearsed("{template}@{release.name} {if keeps_own { "--keep-own" } else { "" }}")
    == CommandResult {
      exit_code: if held_back > 0 { 1 } else { 0 },
      stdout: "{stdout}{updated} updated, {held_back} held back\n",
    }

  for name, stack in saved_stacks() {
    expect stack[..stack.size - if gainers.has(name) { 1 } else { 0 }] == before[name]
  }
}

test "any run of rollouts agrees with keeping full copies" (
  versions: [(Edit, List<Edit>); 3],
  own: [List<Edit>; 2],
  steps: List<FollowerStep>,
  keeps_own_at_last: Bool,
) with scenarios {
  set_time_limit(120s)
  with_store("create theme", () => {
    var theme = Tree(), releases = Map<Release, Tree>(), model = Map<Text, Follower>()
    for at, release in Release.all {
      seal_edits(edit theme, "theme", [versions[at].0] + versions[at].1)
      _ = ok("save theme@{release.name}")
      releases[release] = copy theme
    }

    for at, customer in Customer.all {
      _ = ok("create {customer.site} --follow theme@v1")
      model[customer.site] = Follower { tree: releases[:v1], release: :v1 }
      seal_edits(edit model[customer.site].tree, customer.site, own[at])
    }

    var template = "theme"
    for step in steps.first_items(8) + [FollowerStep.rollout(:v3, keeps_own_at_last)] {
      match step {
        :seal(customer, edits) => seal_edits(edit model[customer.site].tree, customer.site, edits)
        :follow(customer, choice) => {
          _ = ok(
            if choice is some(release) {
              "follow {customer.site} {template}@{release.name}"
            } else {
              "unfollow {customer.site}"
            }
          )
          model[customer.site].release = choice
        }
        :save(customer) => save_point(edit model, customer.site)
        :restore(customer) => restore_point(edit model, customer.site)
        :trade_names => trade_names(edit model)
        :rename_template => {
          expect ok("rename {template} {template}2") == ""
          template += "2"
        }
        :maintain => _ = ok("maintain --min-saving 1 --max-depth 3")
        :rollout(release, keeps_own) =>
          expect_rollout(edit model, template, releases, release, keeps_own)
      }
    }

    for line in ok("sites").lines() {
      name = line.cut(' ').0
      expected = model.get(name) else continue
      expect_same(name, expected.tree)
      expect line.cut_text(" follows {template}@").1
        == expected.release.map(release => release.name)
    }
  })
}
