// What a seal does to a site.
import server/scenarios { check_all_or_nothing, check_concurrent, run_command, write_file }
import ./harness { failure, ok, shop, with_store }

test "a site shows its own changes over its template, which stays as it was" with scenarios {
  with_store(shop, () => {
    expect ok("seal shop edit --delete /css/print.css") == "sealed 3 entries, 7 bytes\n"
    expect ok("ls shop") == "- css/\n7 index.html\n"
    expect ok("ls shop -R") == "- css/\n4 css/main.css\n7 index.html\n"
    expect ok("ls shop /css/") == "4 css/main.css\n"
      and ok("ls shop index.html") == "7 index.html\n"
    expect ok("cat shop index.html") == "my shop" and ok("cat shop css/main.css") == "body"
    expect ok("cat theme index.html") == "welcome" and ok("cat theme css/print.css") == "page"
    expect ok("seal shop edit") == "nothing changed\n" and ok("sites") == "shop 2\ntheme 1\n"
  })
}

test "a folder that's deleted and created again has only its new children" with scenarios {
  steps = each(
    "seal shop restyle --delete css",
    "seal shop restyle --delete /",
    "seal shop --delete css; seal shop restyle",
  )

  with_store("{shop}; {steps}", () => {
    expect ok("ls shop css") == "5 css/dark.css\n"
    expect run_command("s cat shop css/main.css")
      == failure(1, "no such file or folder: css/main.css")
  })
}

// Writes two versions of a site, in the folders v1 and v2.
fn write_versions() {
  for version in ["v1", "v2"] {
    write_file("{version}/index.html", "welcome\n")
    write_file("{version}/css/light.css", "light\n")
    write_file("{version}/img/logo.svg", "<svg/>\n")
  }

  write_file("v1/css/print.css", "print\n")
  write_file("v2/css/dark.css", "dark\n")
}

test "a redeploy stores only what changed" with scenarios {
  with_store("create shop", () => {
    write_versions()
    expect ok("seal shop v1") == "sealed 6 entries, 27 bytes\n"
    expect ok("seal shop v1 --delete /") == "nothing changed\n"
    expect ok("seal shop v2 --delete {each("/", "css")}") == "sealed 3 entries, 5 bytes\n"
    expect ok("seal shop v2 --delete css") == "nothing changed\n" and ok("sites") == "shop 2\n"

    listing = "- css/\n5 css/dark.css\n6 css/light.css\n- img/\n7 img/logo.svg\n8 index.html\n"
    expect ok("ls shop -R") == listing
    _ = ok("maintain --max-depth 1")
    expect ok("ls shop -R") == listing and ok("cat shop css/light.css") == "light\n"
  })
}

test "a seal deletes each path that it's given" with scenarios {
  with_store("{shop}; seal shop --delete css/main.css --delete index.html", () => {
    expect ok("ls shop -R") == "- css/\n4 css/print.css\n"
    expect run_command("s seal shop --delete / --delete js")
      == failure(1, "nothing to delete at js")
  })
}

test "a change that's refused does nothing" with scenarios {
  with_store(shop, () => {
    write_file("clash/css", "not a folder")
    expect run_command("s seal shop clash --delete index.html")
      == failure(1, "to change css between a file and a folder, --delete it too")
    expect run_command("s seal shop edit --delete js") == failure(1, "nothing to delete at js")
    expect run_command("s cat shop css") == failure(1, "not a file, but a folder: css")
    expect run_command("s seal shop --delete css/..").exit_code == 2
    expect run_command("s seal shop@point edit").exit_code == 2
    expect ok("sites") == "shop 1\ntheme 1\n"
  })
}

test "an empty path to delete is a wrong command line" with scenarios {
  with_store(shop, () => {
    arguments = each("--delete ''", "--delete=", "edit --delete ''", "--delete / --delete ''")
    expect run_command("s seal shop {arguments}")
      == failure(2, "--delete: the path is empty (see --help)")
    expect ok("sites") == "shop 1\ntheme 1\n"
    expect ok("ls shop ''") == "- css/\n7 index.html\n"
    expect run_command("s cat shop ''") == failure(1, "not a file, but a folder: \"\"")
  })
}

// A script may build a path from any of these, and an unset variable gives the first.
fn path_piece() -> Str { each("", "/", " ", ".", "css") }

test "however a path is spelled, only slashes delete the whole site" with scenarios {
  path = "{path_piece()}{path_piece()}{path_piece()}"
  with_store(shop, () => {
    before = ok("ls shop -R")
    has_succeeded = run_command("s seal shop --delete '{path}'").exit_code == 0
    expect (has_succeeded, ok("ls shop -R")) == match path.trim_chars("/") {
      "" if path.has('/') => (true, "")
      "css" => (true, "7 index.html\n")
      else => (false, before)
    }
  })
}

test "whatever fails, a seal is made whole or not at all" with scenarios {
  with_store(shop, () => {
    check_all_or_nothing("s seal shop edit", reads: ["s ls shop -R", "s cat shop index.html"])
  })
}

test "writing a layer that's in use again can't harm it" with scenarios {
  with_store("{shop}; create blog", () => {
    check_all_or_nothing("s seal blog theme", reads: ["s ls blog", "s cat shop index.html"])
  })
}

test "two seals at once are both kept" with scenarios {
  with_store(shop, () => {
    check_concurrent("s seal shop edit", "s seal shop restyle", reads: ["s ls shop -R", "s sites"])
  })
}
