import file_details
import system { FakeDisk }
import ./samples
import ./sites
import ./squashing
import ./uploads

with Fs, Disk, FileInfo, FileControl = FakeDisk.new()

// Creates `site`, and seals the theme onto it.
fn install_theme(site: catalogs.Site) {
  theme: io.Folder? = io.Folder.open_to_read("theme")
  change("s", (edit store) => {
    store.catalog.create(site, none)
    _ = sites.seal(edit store, site, [], theme)
  })
}

fn expect_intact(site: Str) {
  read("s", (edit store) => {
    expect store.catalog.stack(site).size == 1 and store.is_intact(store.catalog.stack(site)[0])
  })
}

// Unlike `check_all_or_nothing`, this also tries keeping a rename and losing the file's bytes.
test "a power cut can't harm a layer in use that's being written again" {
  io.make_folders("theme")
  io.save("theme/index.html", "welcome")
  init("s")
  install_theme("shop")

  changes = each(0..=20)
  Disk.power_loss_after = changes
  install_theme("blog") catch _ { expect changes < 20 }  // So every moment has been tried.
  Disk.restart(each(0..20))
  expect_intact("shop")
}

test "a damaged index size doesn't have a large layer read into memory" {
  io.make_folders("theme")
  io.save("theme/video", List.filled(5_000_000, u8(0)))
  init("s")
  install_theme("shop")

  // The size is the layer's first 8 bytes.
  path = "s/layers/{io.list_names("s/layers")[0]}"
  bit = each(0..64)
  Fs.files[path][bit / 8] ^= u8(1 << (bit % 8))
  expect read("s", (edit store) => { _ = store.stack("shop") }) fails StoreError.damaged_layer(_)
  expect Disk.read_at.calls.all(call => not (call.result is :ok(size) and size > 2_000_000))
}

test "a layer with a large index reads back" {
  init("s")
  layer = Layer.holding(Map.of(List.filled_by(12_000, n => n), n => (n.zero_pad(100), :folder)))
  id = change("s", (edit store) => store.write_layer(layer, (_, _, _) => {}))
  expect io.read("s/layers/{codec.hex(id)}").size > 1 << 20
  read("s", (edit store) => { expect store.layer(id).entries == layer.entries })
}

// A second mount, or a link that's changed after its path was checked, could give a seal these.
test "a seal doesn't read the store, however the upload came to be opened" {
  init("top/s")
  upload: io.Folder? = io.Folder.open_to_read(match each(0..4) {
    0 => "."
    1 => "top"
    2 => "top/s"
    else => "top/s/layers"
  })

  change("top/s", (edit store) => store.catalog.create("shop", none))
  expect change(
    "top/s",
    (edit store) => sites.seal(edit store, "shop", [], upload),
  ) fails uploads.UploadError.overlaps_store
}

test "a site that's deeper than an upload may be is still read, squashed and deleted from" {
  init("s")
  folder = "d/".repeat(300)
  change("s", (edit store) => {
    store.catalog.create("shop", none)
    for name in ["a", "b"] {
      layer = Layer.holding(samples.entries("{folder}{name}=deep"))
      store.catalog.push("shop", store.write_layer(layer, (_, _, add) => add("deep")))
    }

    _ = sites.seal(edit store, "shop", ["{folder}a"], none)
    _ = store.rearrange((edit workspace) => squashing.squash_deep_sites(edit workspace, 1))
  })

  expect_intact("shop")
  read("s", (edit store) => {
    expect sites.list(edit store, "shop", folder.trim_suffix("/"), false).keys() == ["{folder}b"]
    var contents = List<u8>()
    sites.read_file(edit store, "shop", "{folder}b", chunk => contents.extend(chunk))
    expect contents == "deep".bytes
  })
}

test "a site isn't moved onto a layer that's as unreadable once it's written again" {
  init("s")
  change("s", (edit store) => {
    for (site, words) in [("blog", "a=x b=x"), ("shop", "a=x"), ("shop", "b=x")] {
      if not store.catalog.stacks.has(site) { store.catalog.create(site, none) }
      store.catalog.push(site, store.write_layer(samples.layer(words), (_, _, add) => add("x")))
    }
  })

  id = layer_files.id_of(samples.layer("a=x b=x"))
  file_details.chmod("s/layers/{codec.hex(id)}", 0o200)
  (count, damage) = change("s", (edit store) => {
    store.rearrange((edit workspace) => squashing.squash_deep_sites(edit workspace, 1))
  })

  expect count == 0 and damage.left_out == Set.of(["blog", "shop"].map(name => copy name))
  expect damage.layers[id] is :unreadable(_)
}

test "a layer is supplied from any good copy, even in a site that wasn't loaded" {
  init("s")
  (good, wanted) = (each("theme", "blog", "neither"), samples.layer("c=x"))
  change("s", (edit store) => {
    for (site, words) in [("theme", "a=x"), ("blog", "b=x")] {
      text = if site == good { "x" } else { "y" }
      store.catalog.create(site, none)
      store.catalog.push(site, store.write_layer(samples.layer(words), (_, _, add) => add(text)))
    }
  })

  change("s", (edit store) => {
    _ = store.stack("theme")
    id = layer_files.id_of(wanted)
    var troubles = Troubles()
    ready = store.supply(Map.of_pairs([(id, Frozen.of(wanted))]), edit troubles)
    expect (ready.has(id), store.is_intact(id), troubles.size)
      == if good == "neither" { (false, false, 2) } else { (true, true, 0) }
    expect store.loaded.size == if good == "theme" { 1 } else { 2 }
  })
}
