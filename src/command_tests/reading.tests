// What cat, export and check give, above all when a layer is damaged.
import io
import server/scenarios {
  CommandResult, read_file, read_file_bytes, remove_file, run_command, write_file,
}
import ./accidents { Fate, befall, damage, damage_last_byte, deny }
import ./harness {
  copied_page, failure, not_new, ok, pause_at_each_operation, shop, top_layer, with_store,
}

test "cat prints all of a file, wherever its last block ends" with scenarios {
  text = "x".repeat(each(0, 1, 65_535, 65_536, 65_537, 131_072))
  with_store("create shop", () => {
    for name in ["a", "b"] { write_file("pair/{name}", text) }
    _ = ok("seal shop pair")
    expect ok("cat shop a") == text and ok("cat shop b") == text
  })
}

test "an export has what the site shows, and never replaces a folder" with scenarios {
  with_store("{shop}; seal shop edit --delete css/print.css; export shop site", () => {
    expect read_file("site/index.html") == "my shop" and read_file("site/css/main.css") == "body"
    expect read_file("site/css/print.css") is none
    expect run_command("s export theme site") == not_new("site")
    expect read_file("site/index.html") == "my shop"
  })
}

test "an export is refused if its folder is made meanwhile" with scenarios {
  with_store(shop, () => {
    (outcome, was_free) = pause_at_each_operation(
      160,
      () => run_command("s export shop site"),
      () => {
        is_free = not io.exists("site")
        write_file("site/mine", "mine")
        is_free
      },
    )

    expect outcome == if was_free == true { not_new("site") } else { CommandResult {} }
  })
}

test "damage anywhere in a layer is reported, and never served" (position: u16, is_cut: Bool)
    with scenarios {
  with_store("{shop}; seal shop edit; save shop@one", () => {
    expect ok("check") == "checked 2 layers\n"
    id = top_layer("shop")
    damage("s/layers/{id}", position, is_cut)
    expect run_command("s cat shop index.html") == failure(3, "layer {id} is damaged or missing")
    expect run_command("s check") == CommandResult {
      ..failure(3, "the store is damaged"),
      stdout: "{id} is damaged, and used by shop shop@one\n",
    }

    expect ok("cat theme index.html") == "welcome"
  })
}

test "whichever byte of a layer is damaged, check finds it and no read is wrong" with scenarios {
  with_store("create theme; seal theme theme", () => {
    id = top_layer("theme")
    size = read_file_bytes("s/layers/{id}")?.size else panic("there's no layer {id}")
    at = each(0..size)
    damage("s/layers/{id}", at, false)
    expect run_command("s check").stdout == "{id} is damaged, and used by theme\n"

    // The files' bytes come after the index, and end the layer.
    start = size - "bodypagewelcome".size
    for (path, text, from) in [
      ("css/main.css", "body", 0),
      ("css/print.css", "page", 4),
      ("index.html", "welcome", 8),
    ] {
      is_hit = at < start or from <= at - start < from + text.size
      expect run_command("s cat theme {path}")
        == if is_hit {
          failure(3, "layer {id} is damaged or missing")
        } else {
          CommandResult { stdout: text }
        }
    }
  })
}

test "a lost layer is reported, and sealing the same files again mends it" with scenarios {
  with_store(shop, () => {
    id = top_layer("shop")
    expect ok("layers shop") == "{id} 4 entries, 15 bytes\n"
    remove_file("s/layers/{id}")
    expect run_command("s ls shop") == failure(3, "layer {id} is damaged or missing")
    expect run_command("s check").stdout == "{id} is damaged, and used by shop theme\n"
    for command in ["create spare", "seal spare theme"] { _ = ok(command) }
    expect ok("check") == "checked 1 layer\n"
  })
}

test "damage to a copy at another path doesn't make a file unreadable" with scenarios {
  with_store(copied_page, () => {
    id = top_layer("shop")
    damage_last_byte(id)
    expect run_command("s cat shop copy.html") == failure(3, "layer {id} is damaged or missing")
    expect ok("cat shop index.html") == "welcome"
    for command in ["seal shop --delete copy.html", "export shop site"] { _ = ok(command) }
    expect read_file("site/index.html") == "welcome"
  })
}

test "a damaged site isn't exported, even in part" with scenarios {
  with_store("{shop}; seal shop edit", () => {
    damage_last_byte(top_layer("shop"))
    expect run_command("s export shop site").exit_code == 3
    expect read_file("site/css/main.css") is none
  })
}

test "a file that's damaged while cat is reading it isn't printed" with scenarios {
  with_store("{shop}; seal shop edit", () => {
    id = top_layer("shop")
    (outcome, damaged) = pause_at_each_operation(
      60,
      () => run_command("s cat shop index.html"),
      () => damage_last_byte(id),
    )

    expect outcome == CommandResult { stdout: "my shop" }
      or (damaged is not none and outcome == failure(3, "layer {id} is damaged or missing"))
  })
}

test "wherever and whenever a large file is damaged, all that cat prints is right" with scenarios {
  set_time_limit(120s)
  text = "0123456789".repeat(15_000)
  with_store("create shop", () => {
    write_file("large/video", text)
    _ = ok("seal shop large")
    layer = "s/layers/{top_layer("shop")}"
    size = read_file_bytes(layer)?.size else panic("there's no {layer}")
    (from_end, is_cut) = (each(1, 75_000, 150_000), each(false, true))
    (outcome, damaged) = pause_at_each_operation(
      40,
      () => run_command("s cat shop video"),
      () => damage(layer, size - from_end, is_cut),
    )

    expect text.starts_with(outcome.stdout)
    expect outcome.exit_code == if outcome.stdout == text { 0 } else { 3 }
    expect outcome.exit_code == 0 or damaged is not none
  })
}

test "check goes on past a layer that can't be read" with scenarios {
  with_store("{shop}; seal shop edit", () => {
    (lower, upper) = (top_layer("theme"), top_layer("shop"))
    deny(lower)
    damage_last_byte(upper)
    expect run_command("s check") == CommandResult {
      exit_code: 3,
      stdout: "{lower} can't be read, and is used by shop theme\n"
        + "{upper} is damaged, and used by shop\n",
      stderr: "sitestore: \"s/layers/{lower}\": access is denied\n"
        + "sitestore: the store is damaged\n",
    }
  })
}

test "whatever happens to each layer, check lists just the bad ones" with scenarios {
  with_store("{shop}; seal shop edit; seal shop restyle", () => {
    var bad = List<Text>()
    for row in ok("layers shop").lines().reversed() {
      id = row.cut(' ').0
      fate = each(Fate.all)
      befall(id, fate)
      if fate != :intact { bad.push(id) }
    }

    outcome = run_command("s check")
    listed = outcome.stdout.lines().filter(line => line.contains("used by shop"))
    expect listed.map(line => copy line.cut(' ').0) == bad
    expect outcome.exit_code == if bad.is_empty() { 0 } else { 3 }
  })
}
