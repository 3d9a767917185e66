// How maintenance puts followers back on their release's layers, and the space that saves.
import random
import server/scenarios {
  CommandResult, check_all_or_nothing, read_file_bytes, run_command, write_file,
}
import ../catalogs { Point }
import ./accidents { Fate, befall, damage, damage_last_byte, damage_report, mend_report }
import ./harness { follower, ok, saved_stacks, seal_distinct, store_bytes, top_layer, with_store }

test "a follower that's squashed to one layer gets back nothing that it deleted" with scenarios {
  with_store("create theme", () => {
    write_file("v1/index.html", "welcome\n")
    write_file("v1/old.html", "old\n")
    write_file("v1/css/light.css", "light\n")
    write_file("own/css/dark.css", "dark\n")
    expect ok("seal theme v1") == "sealed 4 entries, 18 bytes\n"
    for command in ["save theme@v1", "create shop --follow theme@v1"] { expect ok(command) == "" }
    expect ok("seal shop own --delete css --delete old.html") == "sealed 3 entries, 5 bytes\n"
    expect ok("squash --max-depth 1") == "squashed 1 site\n"
    expect ok("ls shop -R") == "- css/\n5 css/dark.css\n8 index.html\n"
  })
}

// The third release adds css/dark.css and edits index.html, in one layer. The shop has edited
// index.html too, so it has taken a copy of css/dark.css. It has five layers.
fn with_conflicted_shop(scene: fn()) {
  second = "seal theme copy; save theme@v2; rollout theme@v2"
  with_store("{follower}; seal shop edit; {second}; seal shop --delete copy.html", () => {
    write_file("restyle/index.html", "hello")
    for command in ["seal theme restyle", "save theme@v3", "rollout theme@v3 --keep-own"] {
      _ = ok(command)
    }

    scene()
  })
}

test "a damaged release doesn't keep a sound follower from being squashed" with scenarios {
  with_conflicted_shop(() => {
    (id, fate) = (top_layer("theme@v3"), each(Fate.flipped, :overwritten, :lost))
    befall(id, fate)
    expect run_command("s squash --max-depth 4") == CommandResult {
      exit_code: 3,
      stdout: "squashed 1 site\n",
      stderr: damage_report(id, if fate == :flipped { [] } else { ["theme", `"theme@v3"`][..] }),
    }

    expect ok("sites").starts_with("shop 4 follows theme@v3\n")
    expect ok("cat shop css/dark.css") == "black" and ok("cat shop index.html") == "my shop"
  })
}

test "a follower doesn't trade its good copy of a file for its release's damaged one"
    with scenarios {
  with_conflicted_shop(() => {
    id = top_layer("theme@v3")
    size = read_file_bytes("s/layers/{id}")?.size else panic("there's no layer {id}")
    damage("s/layers/{id}", size - "khello".size, false)
    expect run_command("s squash --max-depth 4")
      == CommandResult { exit_code: 3, stdout: "squashed 1 site\n", stderr: mend_report(id) }
    expect ok("layers shop").contains(id) and ok("cat shop css/dark.css") == "black"
  })
}

test "a follower that keeps its copies because of damage is named, and the others give up theirs"
    with scenarios {
  with_conflicted_shop(() => {
    write_file("own/own.html", "mine")
    for command in ["create blog --from shop", "seal blog own"] { _ = ok(command) }
    for site in ["blog", "shop"] {
      write_file("{site}/index.html", "the {site}")
      _ = ok("seal {site} {site}")
    }

    _ = ok("squash --max-depth 1")
    id = top_layer("blog")
    damage_last_byte(id)
    outcome = run_command("s share --min-saving 1")
    expect outcome.exit_code == 3 and outcome.stderr == damage_report(id, ["blog"])
    expect saved_stacks()["blog"] == [id] and saved_stacks()["shop"].size > 1
    expect ok("cat blog css/dark.css") == "black" and ok("cat shop css/dark.css") == "black"
  })
}

test "a follower that can't go back to its damaged release is named, and stays readable"
    with scenarios {
  with_conflicted_shop(() => {
    (id, layers) = (top_layer("theme@v3"), ok("layers shop"))
    damage_last_byte(id)
    expect run_command("s share --max-depth 5 --min-saving 1") == CommandResult {
      exit_code: 3,
      stdout: "saved 0 bytes by sharing\n",
      stderr: damage_report(id, ["shop", "theme", `"theme@v3"`]),  // Nor can their layer be split.
    }

    expect ok("layers shop") == layers and ok("cat shop css/dark.css") == "black"
  })
}

const shop_reads: List<Text> = ["s ls shop -R", "s cat shop css/dark.css", "s cat shop index.html"]

// A failed read may rightly have it squashed where it stands, so the next test has the errors.
test "a follower is put back on its release whole or not at all" with scenarios {
  set_time_limit(120s)
  with_conflicted_shop(() => {
    command = "s maintain --max-depth {each(4, 5)} --min-saving 1"
    check_all_or_nothing(command, reads: shop_reads, except: [:error])
  })
}

test "on a failing disk, maintenance leaves a follower reading the same" with scenarios {
  set_time_limit(120s)
  with_conflicted_shop(() => {
    before = shop_reads.map(command => run_command(command))
    command = "s maintain --max-depth {each(4, 5)} --min-saving 1"
    _ = simulate(only: [:error], () => run_command(command))
    expect shop_reads.map(read_command => run_command(read_command)) == before
    _ = ok("check")
  })
}

// Takes 16 sites through ten releases and ten uploads, once each has edited `edits` of the
// template's files. After each round it calls `check` with the sites, their release and the
// distinct bytes so far.
fn take_ten_releases(edits: Size, check: fn([Text], Point, Int)) {
  var distinct = 0, rng = random.new(1)
  var template = List.filled_by(40, number => "part{number % 4}/{number}")
  sites = List.filled_by(16, number => "site{number}")
  seal_distinct("theme", template, 2000, edit distinct)
  _ = ok("save theme@v0")
  for site in sites {
    _ = ok("create {site} --follow theme@v0")
    rng.shuffle(edit template)
    if edits > 0 { seal_distinct(site, template[..edits], 2000, edit distinct) }
  }

  for version in 1..=10 {
    rng.shuffle(edit template)
    seal_distinct("theme", template[..4], 2000, edit distinct)
    for command in ["save theme@v{version}", "rollout theme@v{version} --keep-own"] {
      _ = ok(command)
    }

    for site in sites {
      seal_distinct(site, ["uploads/{version}"], 200, edit distinct)
    }

    check(sites, "theme@v{version}", distinct)
  }
}

test "rollouts and maintenance leave a store within twice its distinct bytes" with scenarios {
  set_time_limit(120s)
  with_store("create theme", () => {
    take_ten_releases(each(0, 3), (_, _, distinct) => {
      _ = ok("maintain --min-saving 2000")
      expect store_bytes() <= 2 * distinct
    })
  })
}

test "a store that has swollen is within twice its distinct bytes after one maintain"
    with scenarios {
  set_time_limit(120s)
  with_store("create theme", () => {
    take_ten_releases(each(0, 3), (sites, release, distinct) => {
      for site in sites { _ = ok("unfollow {site}") }
      for command in ["squash", "gc"] { _ = ok(command) }
      for site in sites { _ = ok("follow {site} {release}") }
      if release != "theme@v10" { return }

      listings = sites.map(site => ok("ls {site} -R"))
      expect store_bytes() > 3 * distinct
      expect ok("maintain --min-saving 2000").starts_with("squashed 0 sites\n")
      expect store_bytes() <= 2 * distinct and sites.map(site => ok("ls {site} -R")) == listings
      expect ok("maintain --min-saving 2000")
        == "squashed 0 sites\nsaved 0 bytes by sharing\nremoved 0 layers, 0 bytes\n"
    })
  })
}
