// Which uploads a seal refuses, and what it does with one that changes as it's read.
import file_details
import io
import tasks
import server/scenarios { CommandResult, main_host, read_file, run_command, write_file }
import ./harness {
  all_files, failure, layer_file_count, nested, ok, outcome_of, pause_at_each_operation, shop,
  with_store,
}

test "an upload is refused if it has a name that can't be exported" with scenarios {
  with_store(shop, () => {
    write_file("edit/.partial-tree-of-backup/page", "left by an export that was killed")
    expect run_command("s seal shop edit")
      == failure(1, "this name is kept for unfinished exports: .partial-tree-of-backup")
    _ = ok("export shop site")
  })
}

test "a name is sealed just if it can be exported" with scenarios {
  stem = each(".partial-tree-of-", ".Partial-TREE-of-", ".partial-tree-", ".partial-", "a")
  path = "{each("", "x", "x/")}{stem}{each("", "x", "x/page")}"
  with_store("create shop", () => {
    write_file("odd/{path}", "mine")
    if run_command("s seal shop odd").exit_code == 0 {
      _ = ok("export shop site")
      expect read_file("site/{path}") == "mine"
    } else {
      expect stem.lower_ascii() == ".partial-tree-of-" and not path.starts_with("x.")
    }
  })
}

test "a seal can't publish the store" with scenarios {
  with_store(shop, () => {
    expect run_command("s seal shop {each(".", "edit/../s")}")
      == failure(1, "that folder overlaps the store")
    expect ok("sites") == "shop 1\ntheme 1\n" and layer_file_count() == 1
  })
}

test "an upload may have 256 names in a path, and no more" with scenarios {
  with_store("create shop", () => {
    write_file("deep/{nested(256)}", "deep\n")
    expect ok("seal shop deep") == "sealed 256 entries, 5 bytes\n"

    write_file("deeper/{nested(257)}", "deep\n")
    outcome = run_command("s seal shop deeper")
    expect outcome.exit_code == 1 and outcome.stderr.contains("too deep")
    expect ok("sites") == "shop 1\n" and layer_file_count() == 1
  })
}

test "depth is counted from the upload's folder, for a file or an empty folder" with scenarios {
  set_time_limit(120s)
  (folder, names, is_file) = (each("up", "a/b/up"), each(256, 257, 300), each(true, false))
  with_store("create shop", () => {
    path = "{folder}/{nested(names)}"
    main_host().edit_disk((edit disk) => {
      if is_file { disk.files[path] = [] } else { disk.folders[path] = true }
    })

    outcome = run_command("s seal shop {folder}")
    expect (outcome.exit_code, outcome.stderr.contains("too deep"), ok("sites"))
      == if names <= 256 { (0, false, "shop 1\n") } else { (1, true, "shop 0\n") }
  })
}

test "an upload that changes during a seal is sealed as it was read, or refused" with scenarios {
  with_store(shop, () => {
    (outcome, _) = pause_at_each_operation(
      80,
      () => run_command("s seal shop edit"),
      () => write_file("edit/index.html", "my blog"),
    )

    if outcome.exit_code == 0 {
      expect ok("cat shop index.html") is "my shop" | "my blog"
    } else {
      expect outcome == failure(1, "the upload changed while it was being read: index.html")
      expect ok("sites") == "shop 1\ntheme 1\n"
    }
  })
}

// What a customer may do to an upload that's in use.
type Meddling = move(Path, Path) | remove(Path) | link(Path)

const upload_files: List<Str> = ["a/one", "m/n/two", "three", "z/four"]

// Each file holds its first path, so it can be told wherever it ends up.
fn with_busy_upload(scene: fn()) {
  with_store("create shop", () => {
    for path in upload_files { write_file("up/{path}", path) }
    if each(false, true) { _ = ok("seal shop up") }
    scene()
  })
}

fn meddle(steps: [Meddling]) {
  for step in steps {
    match step {
      :move(from, to) => io.rename(from, to, durable: false)
      :remove(path) => io.remove_tree(path, durable: false)
      :link(path) => file_details.make_symlink("a", path)
    }
  }
}

// Judges a seal of "up", given the store's files as they were before it.
fn expect_kept_or_refused(outcome: CommandResult, before: Map<Text, List<u8>>, kept: [Str]) {
  if outcome.exit_code == 0 {
    rows = ok("ls shop -R").lines().filter(row => not row.starts_with("- ")).map(row => copy row)
    contents = rows.map(row => ok("cat shop {row.cut(' ').1 else ""}"))
    for text in kept { expect contents.has(text) }
  } else {
    expect outcome.exit_code == 1 and outcome.stderr.contains("changed") and outcome.stdout == ""
    expect store_files() == before
  }
}

fn store_files() -> Map<Text, List<u8>> { all_files().filter((path, _) => path.starts_with("s/")) }

test "whenever an upload's names change, a seal keeps each file that stayed, or is refused"
    with scenarios {
  set_time_limit(240s)
  (steps, removed): (List<Meddling>, Str) = match each(0..10) {
    0 => ([:move("up/m", "up/b")], "")
    1 => ([:move("up/m/n", "up/a/n")], "")
    2 => ([:move("up/m/n", "up/z/n")], "")
    3 => ([:move("up/z/four", "up/a/four")], "")
    4 => ([:move("up/a/one", "up/x"), :move("up/three", "up/a/one"), :move("up/x", "up/three")], "")
    5 => ([:move("up/m", "up/x"), :move("up/three", "up/m"), :move("up/x", "up/three")], "")
    6 => ([:remove("up/three")], "three")
    7 => ([:remove("up/m")], "m/n/two")
    8 => ([:move("up/a", "up/p")], "")
    else => ([:move("up/z", "up/b"), :link("up/z")], "")
  }

  with_busy_upload(() => {
    before = store_files()
    (outcome, meddled) = pause_at_each_operation(
      130,
      () => run_command("s seal shop up --delete /"),
      () => meddle(steps),
    )

    if meddled is none { expect outcome.exit_code == 0 }
    has_link = steps.any(step => step is :link(_))
    if has_link and outcome == failure(1, "not a regular file or a folder: z") { return }
    expect_kept_or_refused(outcome, before, upload_files.filter(path => path != removed))
  })
}

test "a folder that goes back and forth during a seal is kept, or the seal is refused" (
  pauses: [u8; 8],
) with scenarios {
  with_busy_upload(() => {
    before = store_files()
    seal = scenarios.start_command("s seal shop up --delete /")
    for turn, pause in pauses {
      _ = tasks.sleep(1ms * (pause % 16))
      meddle([if turn % 2 == 0 { :move("up/m/n", "up/a/n") } else { :move("up/a/n", "up/m/n") }])
    }

    expect_kept_or_refused(outcome_of(seal), before, upload_files)
  })
}

// At the right pace, both of a seal's listings miss the folder.
test "a folder that never stops moving is kept, or the seal is refused" with scenarios {
  (start, pace) = (each(0..12), each(1..=12))
  with_busy_upload(() => {
    before = store_files()
    seal = scenarios.start_command("s seal shop up --delete /")
    _ = tasks.sleep(1ms * start)
    while seal.exit_code() is none {
      for step in [Meddling.move("up/m/n", "up/a/n"), :move("up/a/n", "up/m/n")] {
        meddle([step])
        _ = tasks.sleep(1ms * pace)
      }
    }

    expect_kept_or_refused(outcome_of(seal), before, upload_files)
  })
}
