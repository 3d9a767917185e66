// What gc removes and what it spares, even on a full or failing disk.
import tasks
import server/scenarios {
  CommandResult, check_all_or_nothing, check_concurrent, main_host, read_file_bytes, remove_file,
  run_command, write_file,
}
import ./accidents { damage, deny, leave_free }
import ./harness { failure, layer_file_count, ok, shop, top_layer, twins, with_store }

fn has_layer(id: Str) -> Bool { read_file_bytes("s/layers/{id}") is not none }

test "a layer stays until the last site or restore point that uses it is gone" with scenarios {
  with_store("{shop}; seal shop edit; save shop@one; create blog --from shop", () => {
    id = top_layer("shop")
    write_file("s/layers/notes", "not a layer")
    for name in each(["shop", "blog", "shop@one"], ["shop@one", "shop", "blog"]) {
      expect ok("gc") == "removed 0 layers, 0 bytes\n" and has_layer(id)
      _ = ok("drop {name}")
    }

    expect ok("gc").starts_with("removed 1 layer, ") and not has_layer(id)
    expect ok("cat theme index.html") == "welcome" and has_layer("notes")
  })
}

test "a site's unreadable layer doesn't keep gc from removing another's" with scenarios {
  with_store("{shop}; seal shop edit", () => {
    id = top_layer("shop")
    _ = ok("drop shop")
    deny(top_layer("theme"))
    expect ok("gc").starts_with("removed 1 layer, ") and not has_layer(id)
  })
}

test "gc doesn't take a name in capitals for a layer's" with scenarios {
  with_store(shop, () => {
    stranger = "AB".repeat(32)
    write_file("s/layers/{stranger}", "not a layer")
    expect ok("gc") == "removed 0 layers, 0 bytes\n" and has_layer(stranger)
  })
}

test "nothing is removed if the catalog is damaged or lost" (is_lost: Bool) with scenarios {
  with_store(shop, () => {
    id = top_layer("shop")
    if is_lost { remove_file("s/catalog") } else { damage("s/catalog", 50, false) }
    expect run_command(each("s gc", "s maintain"))
      == if is_lost {
        failure(1, "that folder isn't a store")
      } else {
        failure(3, "the catalog is damaged")
      }

    expect has_layer(id)
  })
}

test "whatever fails, gc spares the layers in use" with scenarios {
  with_store("{shop}; seal shop edit; save shop@one; seal shop restyle; drop shop", () => {
    check_all_or_nothing("s gc", reads: ["s sites", "s check"])
  })
}

test "gc frees space on a full disk" with scenarios {
  with_store("{shop}; seal shop edit; drop shop", () => {
    leave_free(0)
    expect ok("gc").starts_with("removed 1 layer, ")
  })
}

test "maintain reaches gc on a full disk" with scenarios {
  with_store("{shop}; seal shop edit; drop shop", () => {
    leave_free(0)
    expect run_command("s maintain") == CommandResult {
      exit_code: 3,
      stdout: "removed 1 layer, 78 bytes\n",
      stderr: "sitestore: \"s/catalog\": the disk is full\n".repeat(2),
    }
  })
}

test "wherever a change runs out of room, gc clears up after it" with scenarios {
  set_time_limit(120s)
  with_store("{twins}; seal shop edit; seal blog edit", () => {
    leave_free(each(0..40) * 15)
    _ = run_command(each("s seal shop copy", "s squash --max-depth 1", "s share --min-saving 1"))
    _ = ok("gc")
    expect ok("check") == "checked {layer_file_count().with_noun("layer", "layers")}\n"
  })
}

test "wherever maintain runs out of room, it tries each step and leaves no unused layer"
    with scenarios {
  set_time_limit(120s)
  with_store("{twins}; seal shop edit; seal blog edit", () => {
    leave_free(each(0..60) * 25)
    outcome = run_command("s maintain --max-depth {each(2, 4)} --min-saving 1")
    failures = outcome.stderr.lines()
    expect failures.all(line => line.ends_with("the disk is full"))
    expect outcome.stdout.lines().size + failures.size == 3
    expect outcome.exit_code == if failures.is_empty() { 0 } else { 3 }
    expect ok("check") == "checked {layer_file_count().with_noun("layer", "layers")}\n"
  })
}

// Drops the shop, in a run that's killed at any moment, or in which any of its syncs fails.
fn drop_shop_unsafely() {
  if each(true, false) {
    return simulate(only: [:crash], () => { _ = run_command("s drop shop") })
  }

  good_syncs = each(0..=3)
  main_host().edit_disk((edit disk) => { disk.syncs_before_failure = good_syncs })
  expect run_command("s drop shop").exit_code == if good_syncs < 3 { 3 } else { 0 }
  main_host().edit_disk((edit disk) => { disk.syncs_before_failure = none })
}

test "a power cut after gc on a full disk brings back no site without its layers" with scenarios {
  set_time_limit(120s)
  with_store("{shop}; seal shop edit", () => {
    drop_shop_unsafely()
    leave_free(0)
    _ = ok("gc")
    main_host().edit_disk((edit disk) => disk.restart(each(0..8)))
    _ = ok("check")
  })
}

test "gc removes nothing if a disk error keeps it from saving the catalog" with scenarios {
  set_time_limit(120s)
  with_store("{shop}; seal shop edit", () => {
    id = top_layer("shop")
    drop_shop_unsafely()
    is_sync = each(true, false)
    main_host().edit_disk((edit disk) => {
      if is_sync { disk.failing_syncs = 1 } else { disk.failing_changes = [0] }
    })

    expect run_command("s gc") == failure(3, "\"s/catalog\": the system reported an error")
    expect has_layer(id)
    main_host().edit_disk((edit disk) => disk.restart(each(0..4)))
    _ = ok("check")
  })
}

test "gc clears away what a killed seal left" with scenarios {
  with_store(shop, () => {
    simulate(only: [:crash], () => { _ = run_command("s seal shop edit") })
    _ = ok("gc")
    expect layer_file_count() == ok("layers shop").lines().size
  })
}

test "gc can't remove a layer that a seal has just written" with scenarios {
  with_store(shop, () => {
    (first, second) = each(("s seal shop edit", "s gc"), ("s gc", "s seal shop edit"))
    check_concurrent(first, second, reads: ["s cat shop index.html", "s check"])
  })
}

test "gc spares what a reader is reading, even if its site is dropped meanwhile" with scenarios {
  with_store("{shop}; seal shop edit", () => {
    commands: List<Text> = ["s gc", "s cat shop index.html", "s drop shop"]
    outcomes = simulate(only: [], () => tasks.map(commands, command => run_command(command)))
    expect outcomes[0].exit_code == 0 and outcomes[2] == CommandResult {}
    expect outcomes[1] == CommandResult { stdout: "my shop" }
      or outcomes[1] == failure(1, "no such site or restore point: shop")
    expect ok("sites") == "theme 1\n" and ok("check") == "checked 1 layer\n"
  })
}
