// Works out what a site takes from a new release, and where that conflicts with its own changes.
import ./layers { Entries, Layer, Node }
import ./site_paths { ancestors, folders_of, is_beneath }
import ./stacks { Stack, resolve, shown, shown_with, shows_a_tree }

// What the two releases show at a path.
data Change { was: Node?, now: Node? }

// The step from one release to another. It's worked out once for all the sites that take it, so
// that a site's time goes by the size of the change, and not of the template.
pub type Upgrade {
  pub readonly base: Stack,
  pub readonly release: Stack,

  // Each path at or beneath which the releases differ.
  changes: Map<Text, Change>,
}

pub fn Upgrade.new(take base: Stack, take release: Stack) -> Upgrade {
  (was, now) = (stacks.view(base), stacks.view(release))
  differing = Set.of(was.keys() + now.keys()).filter(path => was.get(path) != now.get(path))
  var changes = Map<Text, Change>()
  for path in with_folders(differing) {
    changes[path] = Change { was: was.get(path), now: now.get(path) }
  }

  Upgrade { base, release, changes }
}

fn with_folders(paths: Set<Text>) -> Set<Text> { paths.union(folders_of(paths)) }

// The layer has every change that doesn't conflict. It depends on nothing but those changes, so
// sites that take the same ones get the same layer.
pub data Merge { layer: Layer, conflicts: Set<Text> }

pub fn Upgrade.merge(self, site: [Frozen<Layer>]) -> Merge {
  // Of the paths that the release changes, those where the site shows something else.
  behind = Set.of(@changes.filter((path, change) => resolve(site, path) != change.now).keys())
  kept = behind.intersection(@customized(site))
  conflicts = kept.filter(path => not is_beneath_any(path, kept))
  taken = behind.filter(path => not kept.has(path) and not is_beneath_any(path, kept))
  Merge { layer: @layer_with(taken), conflicts }
}

fn is_beneath_any(path: Str, folders: Set<Text>) -> Bool {
  ancestors(path).any(folder => folders.has(folder))
}

// Returns paths at or beneath which the site differs from the base. It may leave out what the site
// added to a folder that the release still has, since that can't conflict.
fn Upgrade.customized(self, site: [Frozen<Layer>]) -> Set<Text> {
  var own = Set<Text>(), removed = Set<Text>()
  for path, change in @changes {
    if resolve(site, path) != change.was { own.add(path) }
    if change.was == :folder and change.now != :folder { removed.add(path) }
  }

  with_folders(own.union(shown_beneath(site, removed).filter(path => not @changes.has(path))))
}

fn shown_beneath(site: [Frozen<Layer>], folders: Set<Text>) -> Set<Text> {
  var found = Set<Text>()
  if folders.is_empty() { return found }
  for layer in site {
    for path, _ in layer.entries {
      if is_beneath_any(path, folders) and resolve(site, path) is not none { found.add(path) }
    }
  }

  found
}

// Returns a layer that shows what the release does at each of `paths`.
fn Upgrade.layer_with(self, paths: Set<Text>) -> Layer {
  var leaves = Entries()
  for path in paths {
    match @changes[path].now {
      some(:file(content)) => leaves[path] = :file(content)
      some(:folder) => leaves[path] = :folder

      // What's in a folder that's gone needs no marker of its own.
      none => if ancestors(path).all(folder => @changes[folder].now == :folder) {
        leaves[path] = :deleted
      }
    }
  }

  Layer.holding(leaves)
}
