// The commands that change only the catalog: create, save, restore, drop, follow and rename.
import server/scenarios { check_all_or_nothing, check_concurrent, run_command, write_file }
import ./accidents { Fate, befall }
import ./harness {
  all_files, both_updated, failure, follower, ok, released, shop, top_layer, with_store,
}

test "sites and restore points are kept between runs" with scenarios {
  with_store("create shop; save shop@one; create blog --from shop@one; drop shop; init", () => {
    expect ok("sites") == "blog 0\nshop@one 0\n"
    expect run_command("s create blog") == failure(1, "the name blog is taken")
    expect run_command("s create shop")
      == failure(1, "a dropped site named shop still has restore points")
    expect run_command("s drop shop") == failure(1, "no such site or restore point: shop")
    expect run_command("s save blog").exit_code == 2
    _ = ok("restore shop@one")
    expect ok("sites") == "blog 0\nshop 0\nshop@one 0\n"
  })
}

test "whatever fails, a change is made whole or not at all" with scenarios {
  with_store("create shop", () => check_all_or_nothing("s save shop@one", reads: ["s sites"]))
}

test "two commands at once act as if one ran after the other" with scenarios {
  with_store("create shop", () => {
    check_concurrent("s save shop@one", each("s drop shop", "s sites"), reads: ["s sites"])
  })
}

test "a site follows one release at most, and that changes none of its files" with scenarios {
  with_store("{follower}; create blog; save blog@one", () => {
    listing = ok("ls theme@v1 -R")
    for (command, line) in [
      ("follow shop theme@v1", "shop 1 follows theme@v1"),
      ("follow shop blog@one", "shop 1 follows blog@one"),
      ("unfollow shop", "shop 1"),
      ("unfollow shop", "shop 1"),
    ] {
      expect ok(command) == ""
      expect ok("sites") == "blog 0\nblog@one 0\n{line}\ntheme 1\ntheme@v1 1\n"
      expect ok("ls shop -R") == listing
    }
  })
}

test "only a site can follow, and only another's restore point" with scenarios {
  with_store(follower, () => {
    before = ok("sites")
    for (command, name) in [
      ("follow blog theme@v1", "blog"),
      ("unfollow blog", "blog"),
      ("follow shop theme@v2", `"theme@v2"`),
      ("create blog --follow theme@v2", `"theme@v2"`),
    ] {
      expect run_command("s {command}") == failure(1, "no such site or restore point: {name}")
    }

    expect run_command("s follow theme theme@v1")
      == failure(1, "a site can't follow its own restore point: \"theme@v1\"")
    expect run_command("s create blog --follow theme@v1 --from theme@v1")
      == failure(2, "--from and --follow can't be given together (see --help)")
    for command in ["follow shop theme", "create blog --follow theme", "unfollow theme@v1"] {
      expect run_command("s {command}").exit_code == 2
    }

    expect ok("sites") == before
  })
}

test "what a site follows is saved, restored and copied with it" with scenarios {
  with_store(
    "{follower}; save shop@on; create ann --from shop; unfollow shop; save shop@off",
    () => {
      for command in ["create bob --from shop@on", "create cy --from shop", "restore shop@on"] {
        _ = ok(command)
      }

      expect ok("sites")
        == "ann 1 follows theme@v1\nbob 1 follows theme@v1\ncy 1\n"
          + "shop 1 follows theme@v1\nshop@off 1\nshop@on 1 follows theme@v1\ntheme 1\ntheme@v1 1\n"
      _ = ok("restore shop@off")
      expect ok("sites").contains("\nshop 1\n")
    },
  )
}

test "a release can't be dropped until its last follower is" with scenarios {
  with_store("{follower}; save shop@one; drop theme", () => {
    for name in ["shop", "shop@one"] {
      expect run_command("s drop theme@v1") == failure(1, "\"{name}\" still follows \"theme@v1\"")
      _ = ok("drop {name}")
    }

    for command in ["drop theme@v1", "create shop"] { _ = ok(command) }
    expect ok("sites") == "shop 0\n"
  })
}

test "a release isn't dropped just as a site begins to follow it" with scenarios {
  with_store("{follower}; unfollow shop", () => {
    check_concurrent("s follow shop theme@v1", "s drop theme@v1", reads: ["s sites"])
  })
}

test "seals and maintenance keep what everyone follows" with scenarios {
  with_store("{follower}; save shop@one; seal shop edit; maintain --max-depth 1", () => {
    expect ok("sites")
      == "shop 1 follows theme@v1\nshop@one 1 follows theme@v1\ntheme 1\ntheme@v1 1\n"
  })
}

test "a renamed site takes its restore points, and leaves nothing to its old name" with scenarios {
  with_store("create shop; save shop@empty", () => {
    write_file("upload/index.html", "welcome\n")
    expect ok("seal shop upload") == "sealed 1 entry, 8 bytes\n"
    expect ok("rename shop boutique") == "" and ok("create shop") == ""
    expect run_command("s rename boutique shop") == failure(1, "the name shop is taken")
    expect ok("sites") == "boutique 1\nboutique@empty 0\nshop 0\n"
    expect ok("cat boutique index.html") == "welcome\n"

    expect run_command("s restore shop@empty")
      == failure(1, `no such site or restore point: "shop@empty"`)
    expect ok("restore boutique@empty") == "" and ok("ls boutique") == ""
  })
}

test "a rename leaves alone the names that merely look alike" with scenarios {
  others = "create sho; create shop2; save shop2@monday; save shop2@shop; create myshop"
  with_store("create shop; save shop@shop; {others}; rename shop sh", () => {
    expect ok("sites")
      == "myshop 0\nsh 0\nsh@shop 0\nsho 0\nshop2 0\nshop2@monday 0\nshop2@shop 0\n"
  })
}

test "a refused rename gives the name at fault, and changes nothing" with scenarios {
  dropped = "create gone; save gone@one; drop gone"
  with_store("create shop; save shop@one; create blog; {dropped}", () => {
    before = all_files()
    for (names, message) in [
      ("nowhere free", "no such site or restore point: nowhere"),
      ("nowhere blog", "no such site or restore point: nowhere"),
      ("gone free", "no such site or restore point: gone"),
      ("shop blog", "the name blog is taken"),
      ("shop shop", "the name shop is taken"),
      ("shop gone", "a dropped site named gone still has restore points"),
    ] {
      expect run_command("s rename {names}") == failure(1, message)
    }

    for names in ["shop@one free", "shop free@one", "shop@one shop@two", "@ free", "shop @"] {
      expect run_command("s rename {names}").exit_code == 2
    }

    expect all_files() == before
  })
}

test "a renamed site and its restore points each follow what they did" with scenarios {
  with_store("{released}; save shop@one; rollout theme@v2 shop; rename shop mart", () => {
    expect ok("sites").contains("\nmart 2 follows theme@v2\nmart@one 1 follows theme@v1\n")
    _ = ok("restore mart@one")
    expect ok("rollout theme@v2 mart") == "mart updated\n1 updated, 0 held back\n"
  })
}

test "a renamed template keeps its followers, and a new one of its old name has none"
    with scenarios {
  with_store("{released}; save shop@one; drop shop; rename theme skin", () => {
    expect ok("sites")
      == "blog 1 follows skin@v1\nshop@one 1 follows skin@v1\nskin 3\nskin@v1 1\nskin@v2 3\n"
    expect run_command("s drop skin@v1") == failure(1, `"blog" still follows "skin@v1"`)

    for command in ["restore shop@one", "create theme", "save theme@v2"] { _ = ok(command) }
    expect ok("rollout theme@v2") == "0 updated, 0 held back\n"
    expect ok("rollout skin@v2") == both_updated
  })
}

fn all_but_catalog() -> Map<Text, List<u8>> {
  all_files().filter((path, _) => not path.ends_with("s/catalog"))
}

test "a rename needs no layer, and changes none" with scenarios {
  with_store("{shop}; seal shop edit; save shop@one", () => {
    befall(top_layer("shop"), each(Fate.all))
    before = all_but_catalog()
    expect ok("rename shop mart") == "" and ok("sites") == "mart 2\nmart@one 2\ntheme 1\n"
    expect all_but_catalog() == before
  })
}

test "whatever fails, a rename moves the site and all its restore points, or none" with scenarios {
  with_store(released, () => check_all_or_nothing("s rename theme skin", reads: ["s sites"]))
}

test "a rename and another command at once act as if one ran after the other" with scenarios {
  set_time_limit(120s)
  with_store(released, () => {
    other = each("save theme@v3", "seal theme copy", "rename shop skin", "rollout theme@v2")
    check_concurrent("s rename theme skin", "s {other}", reads: ["s sites"])
  })
}
