// How the command line refuses a mistyped path. The other tests that run the real main are in
// command_tests/, with a file for each subject.
import file_details
import server/scenarios { CommandResult, main_host, run_command, write_file }
import ./command_tests/harness { all_files, failure, not_new, ok, shop, with_store }

// None of these is a folder.
fn mistyped() -> Str {
  each("stoer", "no/where", "edit/index.html", "edit/index.html/x", "s/typo")
}

test "a store that isn't there is refused by name" with scenarios {
  store = mistyped()
  command = each(
    "create blog",
    "seal shop edit",
    "seal shop .",
    "seal shop --delete /",
    "ls shop",
    "cat shop index.html",
    "export shop site",
    "save shop@one",
    "restore shop@one",
    "drop shop",
    "rename shop blog",
    "follow shop theme@v1",
    "unfollow shop",
    "rollout theme@v1",
    "rollout theme@v1 --dry-run",
    "sites",
    "layers shop",
    "check",
    "squash",
    "share",
    "gc",
    "maintain",
  )

  with_store(shop, () => expect_refused("{store} {command}", failure(1, "no such folder: {store}")))
}

fn expect_refused(command: Str, refusal: CommandResult) {
  before = (all_files(), all_folders())
  expect run_command(command) == refusal
  expect (all_files(), all_folders()) == before
}

fn all_folders() -> Map<Text, Bool> { main_host().edit_disk((edit disk) => copy disk.folders) }

test "an upload that isn't a folder is refused by name" with scenarios {
  upload = mistyped()
  with_store(shop, () => {
    expect_refused("s seal shop {upload} --delete /", failure(1, "no such folder: {upload}"))
  })
}

test "an export is refused by name if its folder is there, or its parent isn't" with scenarios {
  to = each("edit", "edit/", "theme/css", ".", "edit/index.html", "no/where", "edit/index.html/x")
  with_store(shop, () => {
    if each(false, true) { file_details.chmod("theme", 0o555) }
    expect_refused("s export shop {to}", not_new(to))
  })
}

test "a folder that's denied isn't taken for a mistyped one" with scenarios {
  (folder, command) =
    each(("s", "sites"), ("edit", "seal shop edit"), ("edit", "export shop edit/new"))
  with_store(shop, () => {
    file_details.chmod("./{folder}", 0)
    outcome = run_command("s {command}")
    expect outcome.exit_code == 3 and outcome.stderr.contains("denied")
  })
}

test "a mistyped path changes nothing, and the right one then works" with scenarios {
  with_store("create shop", () => {
    for (folder, photos) in [("upload", "albums"), ("moved", "photos")] {
      write_file("{folder}/index.html", "welcome\n")
      write_file("{folder}/{photos}/1.jpg", "photo\n")
    }

    expect ok("seal shop upload") == "sealed 3 entries, 14 bytes\n"
    expect run_command("s seal shop uplaod --delete /") == failure(1, "no such folder: uplaod")
    expect ok("seal shop moved --delete /") == "sealed 3 entries, 6 bytes\n"
    expect ok("ls shop -R") == "8 index.html\n- photos/\n6 photos/1.jpg\n"
  })
}
