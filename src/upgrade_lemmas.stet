// Why a merge, which looks only at the paths that a release changes, gives what the rules do.
part of upgrades

spec fn is_behind(upgrade: Upgrade, site: [Frozen<Layer>], path: Str) -> Bool {
  not are_same(upgrade.base, upgrade.release, path)
    and shown(site, path) != shown(upgrade.release, path)
}

spec fn is_kept(upgrade: Upgrade, site: [Frozen<Layer>], path: Str) -> Bool {
  is_behind(upgrade, site, path) and not are_same(upgrade.base, site, path)
}

spec fn is_in_kept(upgrade: Upgrade, site: [Frozen<Layer>], path: Str) -> Bool {
  any folder: Str { is_beneath(path, folder) and is_kept(upgrade, site, folder) }
}

spec fn is_taken(upgrade: Upgrade, site: [Frozen<Layer>], path: Str) -> Bool {
  is_behind(upgrade, site, path)
    and are_same(upgrade.base, site, path)
    and not is_in_kept(upgrade, site, path)
}

// If two differ at a path, they do at each folder above it.
proof fn differ_above(one: [Frozen<Layer>], other: [Frozen<Layer>], path: Str) {
  claim every folder: Str {
    if is_beneath(path, folder) and are_same(one, other, folder) { are_same(one, other, path) }
  }

  site_paths.beneath_is_transitive()
}

proof fn is_in_folders(stack: [Frozen<Layer>], path: Str) {
  claim every folder: Str {
    if is_beneath(path, folder) and shown(stack, path) is not none {
      shown(stack, folder) == :folder
    }
  }
}

// Above a path where the site is behind, the rules look inside each customized folder where it
// isn't.
proof fn above_what_is_behind(upgrade: Upgrade, site: [Frozen<Layer>], path: Str) {
  require is_behind(upgrade, site, path)
  claim every folder: Str {
    if is_beneath(path, folder) {
      is_behind(upgrade, site, folder) == (rule(upgrade, site, folder) != :look_inside)
        or are_same(upgrade.base, site, folder)
    }
  }

  differ_above(upgrade.base, upgrade.release, path)
  is_in_folders(site, path)
  is_in_folders(upgrade.release, path)
}

proof fn outermost_kept_paths_conflict(upgrade: Upgrade, site: [Frozen<Layer>], path: Str) {
  claim (is_kept(upgrade, site, path) and not is_in_kept(upgrade, site, path))
    == (is_reached(upgrade, site, path) and rule(upgrade, site, path) == :conflict)

  prove every inner: Str {
    if is_beneath(inner, path)
        and shown(site, path) != :folder
        and shown(upgrade.release, path) != :folder {
      shown(upgrade.release, inner) == shown(site, inner)
    }
  } by {
    is_in_folders(site, inner)
    is_in_folders(upgrade.release, inner)
  }

  prove is_kept(upgrade, site, path) == (rule(upgrade, site, path) == :conflict)

  differ_above(upgrade.base, site, path)
  if is_kept(upgrade, site, path) { above_what_is_behind(upgrade, site, path) }
}

proof fn taken_paths_are_matched(upgrade: Upgrade, site: [Frozen<Layer>], path: Str) {
  require shown(site, path) != shown(upgrade.release, path)
  claim is_taken(upgrade, site, path) == is_matched(upgrade, site, path)

  if is_taken(upgrade, site, path) { is_matched_from(upgrade, site, path, path) }
  prove every top: Str {
    if is_within(path, top)
        and is_reached(upgrade, site, top)
        and rule(upgrade, site, top) == :match_release {
      is_taken(upgrade, site, path)
    }
  } by {
    differ_above(upgrade.base, site, path)
    prove every folder: Str {
      if is_beneath(path, folder) { not is_kept(upgrade, site, folder) }
    } by {
      site_paths.folders_are_nested(path, top, folder)
      differ_above(upgrade.base, site, folder)
    }
  }
}

// The rules match the release at the outermost folder that the customer has left alone.
proof fn is_matched_from(upgrade: Upgrade, site: [Frozen<Layer>], path: Str, top: Str) {
  require is_taken(upgrade, site, path), is_within(path, top), are_same(upgrade.base, site, top)
  claim is_matched(upgrade, site, path)
  decreases top.size

  site_paths.beneath_is_transitive()
  prove every folder: Str {
    if is_beneath(top, folder) and are_same(upgrade.base, site, folder) {
      is_matched(upgrade, site, path)
    }
  } by {
    is_matched_from(upgrade, site, path, folder)
  }

  above_what_is_behind(upgrade, site, path)
  prove rule(upgrade, site, top) == :match_release
}

proof fn has_an_outermost(paths: Set<Text>, outermost: Set<Text>, path: Str) {
  require paths.has(path)
  require every other in paths {
    outermost.has(other) or any folder in paths { is_beneath(other, folder) }
  }

  claim any top in outermost { is_within(path, top) }
  decreases path.size

  prove every folder in paths {
    if is_beneath(path, folder) {
      any top in outermost { is_within(path, top) }
    }
  } by {
    has_an_outermost(paths, outermost, folder)
  }
}

// Whether a path that's taken from the release needs an entry of its own.
spec fn needs_entry(release: [Frozen<Layer>], path: Str) -> Bool {
  every folder: Str {
    if is_beneath(path, folder) { shown(release, folder) == :folder }
  }
}

spec fn holds_just(layer: Layer, paths: Set<Text>, release: [Frozen<Layer>]) -> Bool {
  (every path in paths {
    if needs_entry(release, path) { layer.entries.has(path) }
  })
    and every path, entry in layer.entries {
      entry != :opaque_folder
        and entry.answer().node() == shown(release, path)
        and any leaf in paths { is_within(leaf, path) }
    }
}

// Of two paths where the site and the release differ, one beneath the other, both are taken or
// neither.
spec fn go_together(taken: Set<Text>, release: [Frozen<Layer>], site: [Frozen<Layer>]) -> Bool {
  every path: Str, folder: Str {
    if is_beneath(path, folder)
        and shown(site, path) != shown(release, path)
        and shown(site, folder) != shown(release, folder) {
      taken.has(path) == taken.has(folder)
    }
  }
}

proof fn are_taken_together(upgrade: Upgrade, site: [Frozen<Layer>], path: Str, folder: Str) {
  require is_beneath(path, folder)
  require shown(site, path) != shown(upgrade.release, path),
    shown(site, folder) != shown(upgrade.release, folder)
  claim is_taken(upgrade, site, path) == is_taken(upgrade, site, folder)

  site_paths.beneath_is_transitive()
  prove if is_taken(upgrade, site, path) { is_taken(upgrade, site, folder) } by {
    differ_above(upgrade.base, upgrade.release, path)
  }

  prove if is_matched(upgrade, site, folder) { is_matched(upgrade, site, path) }
  taken_paths_are_matched(upgrade, site, path)
  taken_paths_are_matched(upgrade, site, folder)
}

proof fn shows_what_is_taken(
  release: [Frozen<Layer>],
  site: [Frozen<Layer>],
  taken: Set<Text>,
  layer: Layer,
  path: Str,
) {
  require holds_just(layer, taken, release), go_together(taken, release, site)
  require every other in taken { shown(site, other) != shown(release, other) }
  claim shown_with(site, layer, path)
    == if taken.has(path) { shown(release, path) } else { shown(site, path) }
  decreases path.size

  site_paths.beneath_is_transitive()
  is_in_folders(site, path)
  is_in_folders(release, path)
  prove every folder: Str {
    if taken.has(path) and is_beneath(path, folder) and shown(release, folder) != :folder {
      covered(layer, path)
    }
  } by {
    shows_what_is_taken(release, site, taken, layer, folder)
  }
}
