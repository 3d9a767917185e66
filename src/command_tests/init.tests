// Making a store, and opening one that's damaged or comes from an earlier version.
import server/scenarios { main_host, read_file, remove_file, run_command, write_file }
import ../main
import ./accidents { damage }
import ./harness { failure, ok, pause_at_each_operation, with_store }

test "only an empty folder becomes a store" with scenarios {
  with_store("sites", () => {
    write_file(each("other/notes", "other/layers/orphan"), "")
    expect run_command("other init") == failure(1, "a new store needs an empty folder")
    expect run_command("other sites") == failure(1, "that folder isn't a store")
  })
}

test "a website with a catalog isn't taken for a store" with scenarios {
  with_store("sites", () => {
    write_file("website/catalog/index.html", "our goods")
    expect run_command("website init") == failure(1, "a new store needs an empty folder")
  })
}

test "init refuses whatever has a store's names, but not its shape" with scenarios {
  layers = each("notes", "layers", "layers/page")
  catalog = each(layers, "catalog", "catalog/page")
  if (catalog, layers) == ("catalog", "layers/page") { return }  // That's a damaged store.
  with_store("sites", () => {
    paths = Set.of([catalog, layers])
    for path in paths { write_file("other/{path}", "mine") }
    expect run_command("other init") == failure(1, "a new store needs an empty folder")
    for path in paths { expect read_file("other/{path}") == "mine" }
  })
}

test "an init that was cut short can be run again" with scenarios {
  scenarios.run(main.main, autostart: false, files: [("in", "")], () => {
    _ = simulate(() => run_command("s init"))
    for command in ["init", "create shop"] { _ = ok(command) }
  })
}

test "an init that has succeeded outlasts a power cut, even if it's a second try" with scenarios {
  scenarios.run(main.main, autostart: false, files: [("in", "")], () => {
    _ = simulate(() => run_command("s init"))
    _ = ok("init")
    main_host().edit_disk((edit disk) => disk.restart(each(0..4)))
    expect ok("sites") == ""
  })
}

test "an init can't wipe a store that another has just made" with scenarios {
  scenarios.run(main.main, autostart: false, files: [("in", "")], () => {
    (_, second) = pause_at_each_operation(
      40,
      () => ok("init"),
      () => { ok("init") + ok("create shop") },
      max_pause: 500ms,
    )

    if second is none { return }
    expect ok("sites") == "shop 0\n"
  })
}

test "a damaged catalog is never used" (position: u16, is_cut: Bool) with scenarios {
  with_store("create shop", () => {
    damage("s/catalog", position, is_cut)
    expect run_command("s create blog") == failure(3, "the catalog is damaged")
  })
}

// An earlier version made this store, with an entry of each kind, by the commands below. Owners
// have stores like it, so don't make it again to suit a change.
const saved_store = embed "../saved_store/"

const saved_commands = "create shop; seal shop theme; save shop@one; seal shop restyle --delete /"

test "a store from an earlier version reads the same, and its layers have the same ids"
    with scenarios {
  with_store(saved_commands, () => {
    new_layers = ok("layers shop")
    remove_file("s/catalog")
    for (name, contents) in saved_store { write_file("s/{name}", contents) }

    expect ok("sites") == "shop 2\nshop@one 1\n" and ok("check") == "checked 2 layers\n"
    expect ok("ls shop -R") == "- css/\n5 css/dark.css\n" and ok("cat shop css/dark.css") == "black"
    expect ok("cat shop@one css/print.css") == "page" and ok("layers shop") == new_layers
  })
}
