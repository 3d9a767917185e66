// Works out what a site takes from a new release, and where that conflicts with its own changes.
part upgrade_lemmas

import ./layers { Entries, Layer, Node, covered }
import ./site_paths { ancestors, folders_of, is_beneath }
import ./stacks { Stack, resolve, shown, shown_with, shows_a_tree }
import ./trimming { changes_nothing, repeats_no_file }

spec fn is_within(path: Str, top: Str) -> Bool { path == top or is_beneath(path, top) }

// Whether both have nothing there, the same bytes, or folders that are the same throughout.
spec fn are_same(one: [Frozen<Layer>], other: [Frozen<Layer>], top: Str) -> Bool {
  shown(one, top) == shown(other, top) and every path: Str {
    if is_beneath(path, top) { shown(one, path) == shown(other, path) }
  }
}

type Rule = leave | match_release | look_inside | conflict

spec fn rule(upgrade: Upgrade, site: [Frozen<Layer>], path: Str) -> Rule {
  if are_same(upgrade.base, upgrade.release, path) or are_same(upgrade.release, site, path) {
    return :leave
  }

  if are_same(upgrade.base, site, path) { return :match_release }
  if shown(upgrade.release, path) == :folder and shown(site, path) == :folder {
    return :look_inside
  }

  :conflict
}

// Whether the rules, which begin at the top, get as far as `path`.
spec fn is_reached(upgrade: Upgrade, site: [Frozen<Layer>], path: Str) -> Bool {
  every folder: Str {
    if is_beneath(path, folder) { rule(upgrade, site, folder) == :look_inside }
  }
}

// Whether the rules make the site match the release at `path`, or at a folder above it.
spec fn is_matched(upgrade: Upgrade, site: [Frozen<Layer>], path: Str) -> Bool {
  any top: Str {
    is_within(path, top)
      and is_reached(upgrade, site, top)
      and rule(upgrade, site, top) == :match_release
  }
}

spec fn are_the_conflicts(conflicts: Set<Text>, upgrade: Upgrade, site: [Frozen<Layer>]) -> Bool {
  every path: Str {
    conflicts.has(path)
      == (is_reached(upgrade, site, path) and rule(upgrade, site, path) == :conflict)
  }
}

spec fn follows_the_rules(layer: Layer, upgrade: Upgrade, site: [Frozen<Layer>]) -> Bool {
  every path: Str {
    shown_with(site, layer, path)
      == if is_matched(upgrade, site, path) {
        shown(upgrade.release, path)
      } else {
        shown(site, path)
      }
  }
}

// What the two releases show at a path.
data Change { was: Node?, now: Node? }

// The step from one release to another. It's worked out once for all the sites that take it, so
// that a site is only looked at where the release has changed, unless that removes a folder.
pub type Upgrade {
  pub readonly base: Stack,
  pub readonly release: Stack,

  // Each path at or beneath which the releases differ.
  changes: Map<Text, Change>,
}
  claim every path: Str { @changes.has(path) == not are_same(@base, @release, path) }
  claim every path, change in @changes {
    change.was == shown(@base, path) and change.now == shown(@release, path)
  }

pub fn Upgrade.new(take base: Stack, take release: Stack) -> Upgrade {
  claim identical(result.base, old base) and identical(result.release, old release)

  (was, now) = (stacks.view(base), stacks.view(release))
  differing = Set.of(was.keys() + now.keys()).filter(path => was.get(path) != now.get(path))

  Upgrade.at(differing, base, release)
}

fn Upgrade.at(differing: Set<Text>, take base: Stack, take release: Stack) -> Upgrade {
  proved require every path: Str {
    differing.has(path) == (shown(base, path) != shown(release, path))
  }

  claim identical(result.base, old base) and identical(result.release, old release)

  paths = with_folders(differing)
  var changes = Map<Text, Change>()
  for path in paths {
    invariant every other: Str {
      changes.has(other) == (paths.has(other) and not _rest.has(other))
    }

    changes[path] = Change { was: resolve(base, path), now: resolve(release, path) }
  }

  Upgrade { base, release, changes }
}

// Returns the layer that makes `below` show what `wanted` does, given where they differ.
pub fn correction(below: Stack, wanted: Stack, differing: Set<Text>) -> Layer {
  proved require every path: Str {
    differing.has(path) == (shown(below, path) != shown(wanted, path))
  }

  claim every path: Str { shown_with(below, result, path) == shown(wanted, path) }

  // This is a rollout from `below` to `wanted`, for a site that's just `below`. Such a site has no
  // changes of its own, so nothing conflicts and it takes every difference. Maintenance thus needs
  // no second way to build a layer from differences, and no second proof of that.
  Upgrade.at(differing, below, wanted).merge(below).layer
}

fn with_folders(paths: Set<Text>) -> Set<Text> {
  claim every top: Str {
    result.has(top) == (paths.has(top) or any path in paths { is_beneath(path, top) })
  }

  paths.union(folders_of(paths))
}

// The layer has every change that doesn't conflict. It depends on nothing but those changes, so
// sites that take the same ones get the same layer.
pub data Merge { layer: Layer, conflicts: Set<Text> }

pub fn Upgrade.merge(self, site: [Frozen<Layer>]) -> Merge {
  claim follows_the_rules(result.layer, self, site)
  claim are_the_conflicts(result.conflicts, self, site)

  // Whatever the customer added, edited or deleted stays as they had it.
  claim every path: Str {
    if shown(site, path) != shown(@base, path) {
      shown_with(site, result.layer, path) == shown(site, path)
    }
  }

  // The site gets all that the release changed, except within a conflict that's reported.
  claim every path: Str {
    if shown(@release, path) != shown(@base, path) {
      shown_with(site, result.layer, path) == shown(@release, path)
        or any top in result.conflicts { is_within(path, top) }
    }
  }

  claim repeats_no_file(result.layer, site)
  claim if changes_nothing(result.layer, site) { result.layer.entries.is_empty() }

  // Where the site is behind, it keeps what the customer has changed, along with all that's beneath
  // that, and takes the rest. The conflicts are the outermost paths that it keeps.
  behind = @behind(site)
  kept = behind.intersection(@customized(site))
  prove every path: Str { kept.has(path) == is_kept(self, site, path) }

  var conflicts = Set<Text>(), taken = Set<Text>()
  for path in behind {
    invariant every other: Str {
      is_decided = behind.has(other)
        and not _rest.has(other)
        and not any folder in kept { is_beneath(other, folder) }
      conflicts.has(other) == (is_decided and kept.has(other))
        and taken.has(other) == (is_decided and not kept.has(other))
    }

    if site_paths.is_beneath_any(path, kept) { continue }
    if kept.has(path) { conflicts.add(path) } else { taken.add(path) }
  }

  prove every path: Str { taken.has(path) == is_taken(self, site, path) }
  prove every path: Str {
    conflicts.has(path) == (is_reached(self, site, path) and rule(self, site, path) == :conflict)
  } by {
    outermost_kept_paths_conflict(self, site, path)
  }

  prove every path: Str, folder: Str {
    if is_beneath(path, folder)
        and shown(site, path) != shown(@release, path)
        and shown(site, folder) != shown(@release, folder) {
      taken.has(path) == taken.has(folder)
    }
  } by {
    are_taken_together(self, site, path, folder)
  }

  layer = @layer_with(taken)
  prove every path: Str {
    shown_with(site, layer, path)
      == if taken.has(path) { shown(@release, path) } else { shown(site, path) }
  } by {
    shows_what_is_taken(@release, site, taken, layer, path)
  }

  prove every path: Str {
    if shown(site, path) != shown(@release, path) {
      taken.has(path) == is_matched(self, site, path)
    }
  } by {
    taken_paths_are_matched(self, site, path)
  }

  prove every path in kept {
    any top in conflicts { is_within(path, top) }
  } by {
    has_an_outermost(kept, conflicts, path)
  }

  // The layer's files are all taken, and each path that's taken makes a difference.
  prove every path, entry in layer.entries {
    entry.is_folder() or entry == :deleted or taken.has(path)
  } by {
    prove every leaf in taken {
      if is_beneath(leaf, path) {
        shown(site, path) == :folder or shown(@release, path) == :folder
      }
    } by {
      shows_a_tree(site, leaf, path)
      shows_a_tree(@release, leaf, path)
    }
  }

  prove every path in taken { shown_with(site, layer, path) != shown(site, path) }
  prove if changes_nothing(layer, site) {
    every path: Str { not taken.has(path) }
  }

  proof site_paths.beneath_is_transitive()
  Merge { layer, conflicts }
}

// Of the paths that the release changes, returns those where the site shows something else.
fn Upgrade.behind(self, site: [Frozen<Layer>]) -> Set<Text> {
  claim every path: Str { result.has(path) == is_behind(self, site, path) }

  var paths = Set<Text>()
  for path, change in @changes {
    invariant every other: Str {
      paths.has(other)
        == (@changes.has(other)
          and not _rest.has(other)
          and shown(site, other) != shown(@release, other))
    }

    if resolve(site, path) != change.now { paths.add(path) }
  }

  paths
}

// Returns paths at or beneath which the site differs from the base. It may leave out what the site
// added to a folder that the release still has, since that can't conflict.
fn Upgrade.customized(self, site: [Frozen<Layer>]) -> Set<Text> {
  claim every path: Str {
    if is_behind(self, site, path) { result.has(path) == not are_same(@base, site, path) }
  }

  var own = Set<Text>(), removed = Set<Text>()
  for path, change in @changes {
    invariant every other: Str {
      own.has(other)
        == (@changes.has(other)
          and not _rest.has(other)
          and shown(site, other) != shown(@base, other))
    }

    invariant every other: Str {
      removed.has(other)
        == (not _rest.has(other)
          and shown(@base, other) == :folder
          and shown(@release, other) != :folder)
    }

    if resolve(site, path) != change.was { own.add(path) }
    if change.was == :folder and change.now != :folder { removed.add(path) }
  }

  added = stacks.shown_beneath(site, removed).filter(path => not @changes.has(path))
  prove every path in added { shown(site, path) != shown(@base, path) }

  differing = own.union(added)
  prove every top: Str, path: Str {
    if is_behind(self, site, top)
        and shown(site, top) == shown(@base, top)
        and is_beneath(path, top)
        and shown(site, path) != shown(@base, path) {
      differing.has(path)
    }
  } by {
    shows_a_tree(site, path, top)
    shows_a_tree(@base, path, top)
    shows_a_tree(@release, path, top)
  }

  with_folders(differing)
}

// Returns a layer that shows what the release does at each of `paths`.
fn Upgrade.layer_with(self, paths: Set<Text>) -> Layer {
  proved require every path in paths { @changes.has(path) }
  claim holds_just(result, paths, @release)

  var leaves = Entries()
  for path in paths {
    invariant every other in paths {
      _rest.has(other) or leaves.has(other) or not needs_entry(@release, other)
    }

    invariant every other, entry in leaves {
      paths.has(other)
        and needs_entry(@release, other)
        and entry != :opaque_folder
        and entry.answer().node() == shown(@release, other)
    }

    proof is_in_folders(@release, path)
    proof differ_above(@base, @release, path)
    match @changes[path].now {
      some(:file(content)) => leaves[path] = :file(content)
      some(:folder) => leaves[path] = :folder

      // What's in a folder that's gone needs no marker of its own.
      none => if ancestors(path).all(folder => @changes[folder].now == :folder) {
        leaves[path] = :deleted
      }
    }
  }

  Layer.holding(leaves)
}
