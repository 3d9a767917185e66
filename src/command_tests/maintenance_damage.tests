// What squashing and sharing mend, and whom they leave out, when layers are damaged.
import server/scenarios { CommandResult, main_host, read_file_bytes, run_command, write_file }
import ./accidents { Fate, befall, damage, damage_last_byte, damage_report, deny, mend_report }
import ./harness {
  bundled_sites, copied_page, failure, nested, ok, sample_files, saved_stacks, shop, top_layer,
  twins, with_store,
}

test "a squash doesn't trade a mended file for the damaged copy beneath it" with scenarios {
  with_store(shop, () => {
    id = top_layer("shop")
    damage_last_byte(id)
    write_file("mend/index.html", "welcome")
    for command in ["seal shop --delete index.html", "seal shop mend"] { _ = ok(command) }
    outcome = run_command("s maintain --max-depth 2")
    expect ok("cat shop index.html") == "welcome" and ok("check") == "checked 1 layer\n"
    expect outcome == CommandResult {
      exit_code: 3,
      stdout: "squashed 1 site\nsaved 0 bytes by sharing\nremoved 2 layers, 109 bytes\n",
      stderr: mend_report(id),
    }
  })
}

test "a squash changes no read of a damaged file that has a deleted copy" with scenarios {
  with_store("{copied_page}; seal shop --delete copy.html", () => {
    id = top_layer("theme")
    damage_last_byte(id)
    before = run_command("s cat shop index.html")
    expect ok("maintain --max-depth 2").starts_with("squashed 1 site\n")
    expect run_command("s cat shop index.html") == before
    expect before == failure(3, "layer {id} is damaged or missing")
  })
}

test "maintenance doesn't copy damaged bytes into a new layer" with scenarios {
  with_store("{shop}; seal shop edit; seal shop restyle", () => {
    id = top_layer("shop")
    damage_last_byte(id)
    layers = ok("layers shop")
    expect run_command("s maintain --max-depth 2") == CommandResult {
      exit_code: 3,
      stdout: "squashed 0 sites\nsaved 0 bytes by sharing\nremoved 0 layers, 0 bytes\n",
      stderr: damage_report(id, ["shop"]),
    }

    expect ok("layers shop") == layers
  })
}

test "another site's damaged copy of a file doesn't stop a squash" with scenarios {
  with_store("create shop; seal shop theme; seal shop restyle; create blog; seal blog copy", () => {
    damage_last_byte(top_layer("blog"))
    expect ok("squash --max-depth 1") == "squashed 1 site\n"
    expect ok("cat shop index.html") == "welcome"
  })
}

test "maintenance succeeds as long as one copy of each file is good" with scenarios {
  sites = ["ann", "bob", "cy"]
  with_store("create ann; create bob; create cy", () => {
    for site in sites {
      write_file("{site}/about.html", site)
      write_file("{site}/index.html", "welcome")
      for folder in ["restyle", site] { _ = ok("seal {site} {folder}") }
    }

    good = each(0..3)
    for at, site in sites {
      if at != good and each(false, true) { damage_last_byte(top_layer(site)) }
    }

    _ = ok(each("squash --max-depth 1", "share --min-saving 1"))
    for site in sites { expect ok("cat {site} index.html") == "welcome" }
  })
}

test "one site's damaged layer doesn't stop maintenance for another" with scenarios {
  with_store("create shop; create blog", () => {
    write_file("v1/index.html", "welcome\n")
    write_file("v2/{nested(256)}", "deep\n")
    write_file("s2/post.html", "post\n")
    for command in ["seal shop v1", "seal shop v2", "seal blog s2"] { _ = ok(command) }
    id = top_layer("blog")
    write_file("s/layers/{id}", "junk\n")
    expect run_command("s maintain --max-depth 1") == CommandResult {
      exit_code: 3,
      stdout: "squashed 1 site\nsaved 0 bytes by sharing\nremoved 2 layers, 67,075 bytes\n",
      stderr: damage_report(id, ["blog"]).repeat(2),
    }

    expect ok("sites") == "blog 1\nshop 1\n" and ok("cat shop index.html") == "welcome\n"
  })
}

test "a site isn't moved onto a damaged shared layer" with scenarios {
  with_store("{twins}; drop blog; create spare; seal spare restyle", () => {
    id = top_layer("spare")
    damage_last_byte(id)
    expect run_command("s share --min-saving 1") == CommandResult {
      exit_code: 3,
      stdout: "saved 5 bytes by sharing\n",
      stderr: mend_report(id),
    }

    for site in ["shop", "spare"] { expect ok("cat {site} css/dark.css") == "black" }
  })
}

test "a site isn't moved back onto a damaged layer that's hidden in its own stack" with scenarios {
  with_store("{shop}; seal shop restyle", () => {
    id = top_layer("shop")
    damage_last_byte(id)
    _ = ok("seal shop --delete css/dark.css")
    _ = ok("seal shop restyle --delete index.html")
    _ = ok("seal shop theme")
    (command, stdout) = each(
      ("s squash --max-depth 2", "squashed 1 site\n"),
      ("s share --min-saving 1", "saved 12 bytes by sharing\n"),
    )

    outcome = run_command(command)
    expect ok("cat shop css/dark.css") == "black"
    expect outcome == CommandResult { exit_code: 3, stdout, stderr: mend_report(id) }
  })
}

table Seals       | commands: Str {
  readded_file    | "seal shop --delete index.html; seal shop theme"
  readded_folder  | "seal shop --delete css; seal shop theme"
  reverted_file   | "seal shop edit; seal shop theme"
  reverted_folder | "seal shop restyle --delete css; seal shop theme"
  redeployed      | "seal shop restyle; seal shop theme --delete /"
  copied_by_blog  | "seal shop restyle; seal blog restyle --delete index.html; seal blog theme"
  copied_page     | "seal shop copy"
  deleted_copy    | "seal shop copy; seal shop --delete copy.html"
}

test "whatever is damaged, maintenance takes no readable file from a site" (
  history: List<Seals>,
  layer_number: u8,
  from_end: u8,
  is_shallow: Bool,
) with scenarios {
  set_time_limit(120s)
  commands = history.first_items(3).map(seals => "; {seals.commands}").join("")
  with_store("{shop}; create blog --from theme{commands}", () => {
    rows = ok("layers shop").lines().map(row => copy row).reversed()
    id = rows[layer_number % rows.size].cut(' ').0
    contents = read_file_bytes("s/layers/{id}") else panic("there's no layer {id}")
    damage("s/layers/{id}", contents.size - 1 - from_end % 16, false)

    reads = ["shop", "blog"].flat_map(site => {
      sample_files.map(((path, _)) => "s cat {site} {path.cut('/').1 else path}")
    })

    before = reads.map(command => run_command(command))
    _ = run_command("s maintain --min-saving 1 --max-depth {if is_shallow { 2 } else { 4 }}")
    for at, command in reads {
      if before[at].exit_code == 0 { expect run_command(command) == before[at] }
    }
  })
}

// Sites that are made of these often have the same layers, or squash or split to each other's.
table Bundle | files: Str {
  a          | "a"
  b          | "b"
  a_b        | "a b"
  a_c        | "a c"
  a_b_c      | "a b c"
}

// Runs `scene` on a store in which each of those sites has sealed its own history of bundles.
fn with_bundles(histories: [List<Bundle>], scene: fn()) {
  with_store("create ann; create bob; create cy", () => {
    for bundle in Bundle.all {
      for file in bundle.files.words() { write_file("{bundle.name}/{file}", "text of {file}") }
    }

    for at, site in bundled_sites {
      for bundle in histories[at] { _ = ok("seal {site} {bundle.name}") }
    }

    scene()
  })
}

test "whatever is damaged, a step does the rest, and says who was left out" (
  histories: [(Bundle, List<Bundle>); 3],
  accidents: [(u8, Fate); 2],
  depth: u8,
  is_squash: Bool,
) with scenarios {
  set_time_limit(120s)
  max_depth = 1 + depth % 3
  with_bundles(histories.map(((first, later)) => [first] + later.first_items(2)), () => {
    _ = ok("save ann@one")
    before = saved_stacks()
    ids = Set.of(before.values().flat_map(stack => copy stack)).keys()
    fates = Map.of(accidents, ((number, fate)) => (copy ids[number % ids.size], fate))
    for id, fate in fates { befall(id, fate) }
    bad = fates.keys().filter(id => fates[id] != :intact)
    reads = before.keys().flat_map(name => {
      ["s ls {name} -R"] + ["a", "b", "c"].map(file => "s cat {name} {file}")
    })

    shown = reads.map(command => run_command(command))
    step = if is_squash { "squash" } else { "share --min-saving 1" }
    outcome = run_command("s {step} --max-depth {max_depth}")
    expect outcome.stdout.lines().size == 1
    expect outcome.exit_code == if outcome.stderr.is_empty() { 0 } else { 3 }
    _ = ok("gc")
    for at, command in reads {
      if shown[at].exit_code == 0 { expect run_command(command) == shown[at] }
    }

    // Damage to a file's bytes may go unseen, but no other kind does.
    for id in ids {
      if fates.get(id) != :flipped { expect outcome.stderr.contains(id) == bad.has(id) }
    }

    // A sound site is held back only if it needs the very name of a file that's denied.
    is_blocked = fates.values().has(:unreadable) and outcome.stderr.contains("can't be mended")
    for name, stack in saved_stacks() {
      if outcome.stderr.contains("left out {name}\n") {
        expect stack == before[name] and (stack.any(id => bad.has(id)) or is_blocked)
      } else if is_squash and bundled_sites.has(name) {
        expect stack.size <= max_depth
      }
    }
  })
}

// cy's layer is the one that ann's and bob's squash to.
const same_when_squashed: List<List<Bundle>> = [[:a, :b], [:b, :a], [:a_b]]

test "a sound site is squashed even if that gives another's damaged layer" with scenarios {
  with_bundles(same_when_squashed, () => {
    id = top_layer("cy")
    fate = each(Fate.flipped, :overwritten, :lost)
    befall(id, fate)
    expect run_command("s squash --max-depth 1") == CommandResult {
      exit_code: 3,
      stdout: "squashed 2 sites\n",
      stderr: mend_report(id) + if fate == :flipped { "" } else { "sitestore: left out cy\n" },
    }

    expect ok("check") == "checked 1 layer\n"
  })
}

test "sound sites share among themselves, whatever befalls a third" with scenarios {
  third = each(Bundle.a, :a_b_c)  // The first is the very layer that they'll share.
  fate = each(Fate.flipped, :overwritten, :lost, :unreadable)
  if third == :a and fate == :unreadable { return }  // The next test has that.
  with_bundles([[:a_b], [:a_c], [third]], () => {
    id = top_layer("cy")
    befall(id, fate)
    outcome = run_command("s share --min-saving 1")
    for site in ["ann", "bob"] { expect ok("cat {site} a") == "text of a" }
    expect ok("layers ann").lines().size == 2 and ok("layers bob").lines().size == 2
    expect ok("layers ann").lines().any(row => ok("layers bob").contains(row))
    if fate != :flipped {
      expect outcome.exit_code == 3 and saved_stacks()["cy"] == [id]
    }
  })
}

test "no site is moved onto a layer that stays unreadable, but others go on" with scenarios {
  with_bundles([[:a, :b], [:b, :a_c], [:a_b]], () => {
    id = top_layer("cy")
    deny(id)
    expect run_command("s squash --max-depth 1") == CommandResult {
      exit_code: 3,
      stdout: "squashed 1 site\n",
      stderr: "sitestore: layer {id} can't be mended: \"s/layers/{id}\": access is denied\n"
        + "sitestore: left out ann\nsitestore: left out cy\n",
    }

    expect ok("sites") == "ann 2\nbob 1\ncy 1\n" and ok("cat ann b") == "text of b"
  })
}

test "a damaged template holds back only the sites that need its bytes" with scenarios {
  // ann's squash would rely on the template for a, and its c has no good copy. bob's needs neither.
  with_bundles([[:a_c], [:a_c, :b], [:a_c]], () => {
    id = top_layer("cy")
    for command in ["ann --delete a", "ann a", "bob --delete a"] { _ = ok("seal {command}") }
    damage_last_byte(id)
    expect run_command("s squash --max-depth 2") == CommandResult {
      exit_code: 3,
      stdout: "squashed 1 site\n",
      stderr: damage_report(id, ["ann"]),
    }

    expect ok("sites") == "ann 3\nbob 2\ncy 1\n"
  })
}

test "a layer that was being mended when a run failed can't take a file from a sound site"
    with scenarios {
  set_time_limit(120s)
  with_bundles(same_when_squashed, () => {
    _ = ok("create spare")
    befall(top_layer("cy"), :lost)
    command = each("s squash --max-depth 1", "s seal spare a_b")
    simulate(() => { _ = run_command(command) })
    _ = run_command("s squash --max-depth 1")
    main_host().edit_disk((edit disk) => disk.restart(0))
    expect ok("cat ann b") == "text of b" and ok("sites").starts_with("ann 1\n")
  })
}
