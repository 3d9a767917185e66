// How sharing makes room in sites at the depth limit.
import random
import server/scenarios { CommandResult, check_all_or_nothing, run_command, write_file }
import ./accidents { damage_last_byte, damage_report }
import ./harness {
  bundled_sites, ok, saved_stacks, seal_distinct, store_bytes, top_layer, with_store,
}

// The blog has two layers, and the shop one. Both have the same plugin, with their own settings.
fn with_full_blog(scene: fn()) {
  with_store("create blog; create shop", () => {
    write_file("first/index.html", "welcome\n")
    write_file("first/plugins/old.php", "")
    for site in ["blog", "shop"] {
      write_file("for-{site}/plugins/cart.php", "the cart plugin\n")
      write_file("for-{site}/plugins/settings", "{site}\n")
    }

    expect ok("seal blog first") == "sealed 3 entries, 8 bytes\n"
    expect ok("seal blog for-blog --delete plugins") == "sealed 3 entries, 21 bytes\n"
    expect ok("seal shop for-shop") == "sealed 3 entries, 21 bytes\n"
    scene()
  })
}

test "a site at the depth limit shares a plugin" with scenarios {
  with_full_blog(() => {
    expect ok("share --max-depth 2 --min-saving 17") == "saved 0 bytes by sharing\n"
    expect ok("sites") == "blog 2\nshop 1\n"
    expect ok("share --max-depth 2 --min-saving 16") == "saved 16 bytes by sharing\n"
    expect ok("sites") == "blog 2\nshop 2\n"
    expect ok("ls blog -R") == "8 index.html\n- plugins/\n16 plugins/cart.php\n5 plugins/settings\n"
  })
}

// Three sites have a plugin and their own settings, in one layer on a template of two.
fn with_full_sites(option: Str, scene: fn()) {
  with_store("create theme; seal theme theme; seal theme restyle; save theme@v1", () => {
    write_file("plugin/cart.php", "the code of the cart plugin")
    for site in bundled_sites {
      write_file("plugin/settings", site)
      for command in ["create {site} {option} theme@v1", "seal {site} plugin"] { _ = ok(command) }
    }

    scene()
  })
}

const making_room = "maintain --max-depth 3 --min-saving 1"

test "making room counts as sharing, and changes nothing that's shown or followed" with scenarios {
  with_full_sites("--follow", () => {
    _ = ok("save ann@one")
    listing = ok("ls ann -R")

    // Two copies of the plugin's 27 bytes go. Each site copies css/dark.css, and ann its settings.
    expect ok(making_room).starts_with("squashed 0 sites\nsaved 36 bytes by sharing\n")
    expect ok("sites")
      == "ann 3 follows theme@v1\nann@one 4 follows theme@v1\n"
        + "bob 3 follows theme@v1\ncy 3 follows theme@v1\ntheme 2\ntheme@v1 2\n"
    for name in ["ann", "ann@one"] {
      expect ok("ls {name} -R") == listing and ok("cat {name} settings") == "ann"
    }
  })
}

test "a site whose own file is damaged is left out, and the others make room" with scenarios {
  with_full_sites(each("--follow", "--from"), () => {
    (id, layers) = (top_layer("cy"), ok("layers cy"))
    damage_last_byte(id)
    outcome = run_command("s {making_room}")
    expect outcome.exit_code == 3 and outcome.stderr == damage_report(id, ["cy"])
    expect outcome.stdout.contains("saved 22 bytes") and ok("layers cy") == layers
  })
}

test "sites stay as they are if making room needs a damaged file" with scenarios {
  with_full_sites(each("--follow", "--from"), () => {
    (id, before) = (top_layer("theme"), saved_stacks())
    damage_last_byte(id)
    outcome = run_command("s {making_room}")
    expect outcome.exit_code == 3 and outcome.stderr == damage_report(id, bundled_sites)
    expect outcome.stdout.contains("saved 0 bytes") and saved_stacks() == before
  })
}

test "a site that damage keeps from making room still shares what it has room for" with scenarios {
  with_full_sites(each("--follow", "--from"), () => {
    id = top_layer("theme")
    write_file("second/blog.php", "the blog plugin")
    for site in ["ann", "bob"] {
      write_file("second/title", "by {site}")
      _ = ok("seal {site} second")
    }

    _ = ok("squash --max-depth 3")
    damage_last_byte(id)
    expect run_command("s share --max-depth 4 --min-saving 1") == CommandResult {
      exit_code: 3,
      stdout: "saved 54 bytes by sharing\n",
      stderr: damage_report(id, []),
    }
  })
}

test "whatever fails while room is made, every site reads the same" with scenarios {
  set_time_limit(120s)
  with_full_sites("--follow", () => {
    reads: List<Text> = ["s sites", "s ls ann -R", "s cat bob cart.php", "s cat cy css/dark.css"]
    check_all_or_nothing("s {making_room}", reads: reads)
  })
}

// Starts 20 sites on a template of seven layers, with `option`, and takes them through five
// releases and uploads. In each round `pace` more of them install a plugin, and then it calls
// `check` with the distinct bytes so far.
fn spread_plugin(option: Str, pace: Size, check: fn(Int)) {
  var distinct = 0, rng = random.new(1)
  var template = List.filled_by(40, number => "part{number % 4}/{number}")
  sites = List.filled_by(20, number => "site{number}")
  for count in [40, 2, 2, 2, 2, 2, 2] {
    rng.shuffle(edit template)
    seal_distinct("theme", template[..count], 2000, edit distinct)
  }

  _ = ok("save theme@v0")
  for site in sites { _ = ok("create {site} {option} theme@v0") }
  for number in 0..8 {
    write_file("plugin/cart/{number}", "cart {number}".pad_end(2000))
  }

  distinct += 8 * 2000

  for round in 0..=5 {
    if round > 0 {
      rng.shuffle(edit template)
      seal_distinct("theme", template[..2], 2000, edit distinct)
      for command in ["save theme@v{round}", "rollout theme@v{round}"] { _ = ok(command) }
      for site in sites { seal_distinct(site, ["uploads/{round}"], 200, edit distinct) }
    }

    for number, site in sites {
      if number / pace != round { continue }
      write_file("plugin/cart/settings", site)
      _ = ok("seal {site} plugin")
      distinct += site.size
    }

    check(distinct)
  }
}

test "a plugin on a deep template leaves a store within twice its distinct bytes" with scenarios {
  set_time_limit(120s)
  with_store("create theme", () => {
    spread_plugin(each("--follow", "--from"), each(20, 4), distinct => {
      _ = ok("maintain --min-saving 4200")
      expect store_bytes() <= 2 * distinct
      expect saved_stacks().all((name, ids) => name.has('@') or ids.size <= 8)
    })
  })
}
