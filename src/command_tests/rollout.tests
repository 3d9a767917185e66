// Rolling a release out, with and without conflicts, failures and damage.
import server/scenarios {
  CommandResult, check_all_or_nothing, check_concurrent, read_file_bytes, run_command, write_file,
}
import ./accidents { Fate, befall, damage_last_byte, damage_report, deny, leave_free, mend_report }
import ./harness {
  both_updated, failure, follower, layer_file_count, ok, rehearsed, released, top_layer, with_store,
}

test "a site with conflicts is held back, or keeps its own and takes the rest" with scenarios {
  with_store("create theme; save theme@v1; create shop --follow theme@v1", () => {
    for (path, text) in [
      ("own/index.html", "our shop\n"),
      ("own/css/main.css", "dark\n"),
      ("own/logo.txt", "logo\n"),
      ("own/news", "none\n"),
      ("v2/index.html", "welcome\n"),
      ("v2/css/main.css", "light\n"),
      ("v2/css/print.css", "print\n"),
      ("v2/logo.txt", "logo\n"),
      ("v2/news/a.html", "a\n"),
    ] {
      write_file(path, text)
    }

    expect ok("seal shop own") == "sealed 5 entries, 24 bytes\n"
    expect ok("seal theme v2") == "sealed 7 entries, 27 bytes\n" and ok("save theme@v2") == ""

    conflicts = "shop conflict css/main.css\nshop conflict index.html\nshop conflict news\n"
    before = read_file_bytes("s/catalog")
    expect run_command("s rollout theme@v2") == CommandResult {
      exit_code: 1,
      stdout: "{conflicts}shop held back\n0 updated, 1 held back\n",
    }

    expect read_file_bytes("s/catalog") == before and layer_file_count() == 2

    expect ok("rollout theme@v2 --keep-own") == "{conflicts}shop updated\n1 updated, 0 held back\n"
    expect ok("ls shop -R")
      == "- css/\n5 css/main.css\n6 css/print.css\n9 index.html\n5 logo.txt\n5 news\n"
    expect ok("cat shop css/print.css") == "print\n"
    expect ok("sites").starts_with("shop 2 follows theme@v2\n")
  })
}

test "sites that take the same changes share one layer, and can go back again" with scenarios {
  with_store("{released}; seal shop copy; save shop@one", () => {
    listing = ok("ls shop -R")
    expect ok("rollout theme@v2") == both_updated
    expect ok("layers shop").starts_with("{top_layer("blog")} 4 entries, 12 bytes\n")
    expect ok("rollout theme@v2") == "0 updated, 0 held back\n"
    expect ok("sites").starts_with(
      "blog 2 follows theme@v2\nshop 3 follows theme@v2\nshop@one 2 follows theme@v1\n"
    )
    expect ok("rollout theme@v1") == both_updated and ok("ls shop -R") == listing
  })
}

test "a site that looks like the release already gains no layer" with scenarios {
  with_store("{released}; export theme@v2 v2; seal shop v2 --delete /", () => {
    layers = ok("layers shop")
    expect ok("rollout theme@v2") == both_updated and ok("layers shop") == layers
    expect ok("sites").contains("shop 2 follows theme@v2\n")
  })
}

test "a rollout takes only the sites that it names, or none if one is wrong" with scenarios {
  with_store("{released}; save shop@one; create ann --follow shop@one", () => {
    for (arguments, message) in [
      ("theme@v3", `no such site or restore point: "theme@v3"`),
      ("theme@v2 shop bob", "no such site or restore point: bob"),
      ("theme@v2 shop ann", `"ann" doesn't follow a release of theme`),
      ("theme@v2 shop theme", `"theme" doesn't follow a release of theme`),
    ] {
      expect run_command("s rollout {arguments}") == failure(1, message)
    }

    for arguments in ["", "theme", "theme@v2 shop@one"] {
      expect run_command("s rollout {arguments}").exit_code == 2
    }

    expect ok("rollout theme@v2 shop shop") == "shop updated\n1 updated, 0 held back\n"
    expect ok("rollout theme@v2 shop blog") == "blog updated\n1 updated, 0 held back\n"
    expect ok("rollout theme@v1 {each("", "shop blog")}") == both_updated
  })
}

test "conflicts are ordered and spelled as a listing's paths are" with scenarios {
  with_store(follower, () => {
    for path in ["css/a", "css.b", "new\nline", "z.b"] {
      for folder in ["own", "v2"] { write_file("{folder}/{path}", folder) }
    }

    write_file("own/z/page", "mine")
    write_file("v2/z", "theirs")
    for command in ["seal shop own", "seal theme v2", "save theme@v2"] { _ = ok(command) }
    expect ok("rollout theme@v2 --keep-own").replace("shop conflict ", "")
      == "css.b\ncss/a\nnew\u{fffd}line\nz\nz.b\nshop updated\n1 updated, 0 held back\n"
  })
}

test "whatever fails, all of a rollout is saved or none of it" with scenarios {
  set_time_limit(120s)
  with_store(released, () => {
    check_all_or_nothing("s rollout theme@v2", reads: ["s sites", "s check"])
  })
}

// A failed read may leave out just one of these sites, so the next test has the errors.
test "sites that take different layers are saved together too" with scenarios {
  set_time_limit(120s)
  with_store("{released}; seal shop edit", () => {
    check_all_or_nothing("s rollout theme@v2", reads: ["s sites", "s check"], except: [:error])
  })
}

test "on a failing disk, a rollout updates all the sites that it doesn't leave out, or none"
    with scenarios {
  set_time_limit(120s)
  with_store("{released}; seal shop edit", () => {
    outcome = simulate(only: [:error], () => run_command("s rollout theme@v2"))
    is_output_lost = outcome.stderr.contains("standard output")
    expect outcome.exit_code
      == if outcome.stdout == both_updated and not is_output_lost { 0 } else { 3 }
    updated = ok("sites")
      .lines()
      .filter(line => line.ends_with("follows theme@v2"))
      .map(line => copy line.cut(' ').0)
    if outcome.stdout.is_empty() and not is_output_lost {
      expect updated.size != 1
    } else {
      for site in ["blog", "shop"] {
        expect updated.has(site) == outcome.stdout.contains("{site} updated\n") or is_output_lost
        expect updated.has(site) != outcome.stderr.contains("left out {site}\n")
      }
    }

    _ = ok("check")
  })
}

test "a rollout and another command at once act as if one ran after the other" with scenarios {
  set_time_limit(120s)
  with_store(released, () => {
    other = each("s seal shop --delete index.html", "s drop theme@v2", "s gc", "s rollout theme@v2")
    check_concurrent("s rollout theme@v2", other, reads: ["s sites", "s ls shop -R", "s check"])
  })
}

test "a dry run works on a full disk, where a rollout changes nothing" with scenarios {
  with_store(released, () => {
    before = ok("sites")
    leave_free(0)
    expect ok("rollout theme@v2 --dry-run") == both_updated
    outcome = run_command("s rollout theme@v2")
    expect outcome.exit_code == 3 and outcome.stdout == "" and outcome.stderr.contains("is full")
    expect ok("sites") == before
  })
}

test "a site whose layers or release can't be read is left out, and the rest are done"
    with scenarios {
  // The shop has a conflict, and only ann follows the third release.
  others = "seal shop --delete index.html; seal theme copy; save theme@v3; "
    + "create ann --follow theme@v3; seal ann --delete /"
  with_store("{released}; {others}", () => {
    id = top_layer(each("ann", "theme@v3"))
    fate = each(Fate.overwritten, :lost, :unreadable)
    befall(id, fate)
    expect ok("rollout theme@v2 blog --dry-run") == "blog updated\n1 updated, 0 held back\n"
    outcome = rehearsed("theme@v2")
    expect outcome.exit_code == 3
    expect outcome.stdout
      == "blog updated\nshop conflict index.html\nshop held back\n1 updated, 1 held back\n"
    expect outcome.stderr
      == if fate == :unreadable {
        "sitestore: layer {id} can't be read: \"s/layers/{id}\": access is denied\n"
          + "sitestore: left out ann\n"
      } else {
        damage_report(id, ["ann"])
      }

    expect ok("sites").starts_with("ann 5 follows theme@v3\nblog 2 follows theme@v2\n")
  })
}

test "a release that's lost a layer leaves out all who would take it" with scenarios {
  with_store(released, () => {
    id = top_layer("theme@v2")
    befall(id, :lost)
    expect rehearsed("theme@v1") == CommandResult { stdout: "0 updated, 0 held back\n" }
    expect rehearsed("theme@v2") == CommandResult {
      exit_code: 3,
      stdout: "0 updated, 0 held back\n",
      stderr: damage_report(id, ["blog", "shop"]),
    }
  })
}

test "a release's damaged file leaves out just those who take it, unless it has a good copy"
    with scenarios {
  with_store("{released}; seal shop --delete index.html; seal blog --delete css", () => {
    id = top_layer("theme@v2")
    damage_last_byte(id)
    expect run_command("s rollout theme@v2 --keep-own") == CommandResult {
      exit_code: 3,
      stdout: "blog conflict css\nblog updated\n1 updated, 0 held back\n",
      stderr: damage_report(id, ["shop"]),
    }

    expect ok("sites").starts_with("blog 3 follows theme@v2\nshop 2 follows theme@v1\n")
    write_file("spare/night.css", "black")
    for command in ["create spare", "seal spare spare", "rollout theme@v2 --keep-own"] {
      _ = ok(command)
    }

    expect ok("cat shop css/dark.css") == "black"
  })
}

test "a rollout mends a layer in use before it gives that to another site" with scenarios {
  with_store("{released}; rollout theme@v2 blog", () => {
    (id, fate) = (top_layer("blog"), each(Fate.flipped, :overwritten, :lost))
    befall(id, fate)
    stdout = "shop updated\n1 updated, 0 held back\n"
    expect run_command("s rollout theme@v2 --dry-run")
      == if fate == :flipped {
        CommandResult { stdout }
      } else {
        CommandResult { exit_code: 3, stdout, stderr: damage_report(id, []) }
      }

    expect run_command("s rollout theme@v2")
      == CommandResult { exit_code: 3, stdout, stderr: mend_report(id) }
    for site in ["shop", "blog"] { expect ok("cat {site} index.html") == "my shop" }
  })
}

test "a rollout gives no site a layer that stays unreadable" with scenarios {
  with_store("{released}; rollout theme@v2 blog", () => {
    id = top_layer("blog")
    deny(id)
    outcome = run_command("s rollout theme@v2 {each("", "--dry-run")}")
    expect outcome.exit_code == 3 and outcome.stdout == "0 updated, 0 held back\n"
    expect outcome.stderr.contains(id) and outcome.stderr.ends_with("left out shop\n")
    expect ok("cat shop index.html") == "welcome"
  })
}
