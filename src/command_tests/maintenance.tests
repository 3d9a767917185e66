// Squashing and sharing in a sound store, whatever fails or runs beside them.
import server/scenarios { check_all_or_nothing, check_concurrent, run_command }
import ./harness { ok, shop, top_layer, twins, with_store }

const deep_shop = "{shop}; seal shop edit; seal shop --delete css; seal shop restyle"

test "a squashed site reads the same, and so does its restore point" with scenarios {
  with_store("{deep_shop}; save shop@one", () => {
    expect ok("squash") == "squashed 0 sites\n"
    expect ok("squash --max-depth 2") == "squashed 1 site\n"
    expect ok("gc") == "removed 0 layers, 0 bytes\n"
    expect ok("sites") == "shop 2\nshop@one 4\ntheme 1\n"
    for name in ["shop@one", "shop"] {
      expect ok("ls {name} -R") == "- css/\n5 css/dark.css\n7 index.html\n"
      expect ok("cat {name} index.html") == "my shop" and ok("cat {name} css/dark.css") == "black"
      if name != "shop" { _ = ok("drop {name}") }
      _ = ok("gc")
    }

    expect run_command("s squash --max-depth 0").exit_code == 2
  })
}

test "whatever fails, a squash is made whole or not at all" with scenarios {
  with_store(deep_shop, () => {
    check_all_or_nothing("s squash --max-depth 2", reads: ["s sites", "s ls shop -R", "s check"])
  })
}

test "a seal isn't lost to a squash at the same time" with scenarios {
  with_store(deep_shop, () => {
    reads: List<Text> = ["s sites", "s ls shop -R"]
    check_concurrent("s squash --max-depth 2", "s seal shop theme", reads)
  })
}

test "sites and restore points read the same after sharing" with scenarios {
  with_store("{twins}; save shop@one", () => {
    expect ok("share") == "saved 0 bytes by sharing\n"
    expect ok("share --min-saving 5") == "saved 5 bytes by sharing\n"
    expect ok("gc").starts_with("removed 2 layers") and top_layer("shop") == top_layer("blog")
    expect ok("ls blog -R") == "- css/\n5 css/dark.css\n4 css/main.css\n4 css/print.css\n"
    for name in ["shop", "shop@one"] {
      expect ok("ls {name} -R") == "- css/\n5 css/dark.css\n7 index.html\n"
      expect ok("cat {name} css/dark.css") == "black"
    }
  })
}

test "whatever fails, sharing is done whole or not at all" with scenarios {
  with_store(twins, () => {
    check_all_or_nothing("s share --min-saving 1", reads: ["s sites", "s ls shop -R", "s check"])
  })
}

test "maintenance doesn't pull layers out from under a reader" with scenarios {
  with_store(deep_shop, () => {
    reader = each("s cat shop index.html", "s ls shop -R")
    check_concurrent(reader, "s maintain --max-depth 2", reads: ["s sites", "s check"])
  })
}

test "whatever fails during maintenance, every site reads the same" with scenarios {
  set_time_limit(120s)
  with_store("{twins}; seal shop edit; save blog@one", () => {
    reads: List<Text> = ["s ls shop -R", "s ls blog@one -R", "s cat shop css/dark.css"]
    check_all_or_nothing("s maintain --max-depth 2 --min-saving 1", reads: reads)
  })
}
