// Turns a customer's changes into the layer that goes on top of their site.
import ./layers { Entries, Layer, Node, layer_answer }
import ./site_paths { ancestors, is_beneath }
import ./stacks { Stack, shown, shown_with, stack_answer }
import ./trimming { changes_nothing, repeats_no_file }

// The deletions come first, so a folder that's in both is replaced, and not merged. Deleting "",
// the top folder, empties the site.
pub data Changes { deletions: Set<Text>, additions: Layer }

pub type Conflict =
  | nothing_to_delete(Text)
  | wrong_kind(Text)  // A file would replace a folder that wasn't deleted, or the other way around.

spec fn is_within_any(path: Str, targets: Set<Text>) -> Bool {
  any target in targets { path == target or is_beneath(path, target) }
}

pub spec fn is_deleted(deletions: Set<Text>, path: Str) -> Bool {
  deletions.has("") or is_within_any(path, deletions)
}

// What the site shows after the deletions.
pub spec fn remaining(stack: [Frozen<Layer>], deletions: Set<Text>, path: Str) -> Node? {
  if is_deleted(deletions, path) { none } else { shown(stack, path) }
}

// The top folder is always there, even in an empty site.
pub spec fn deletes_missing(deletions: Set<Text>, stack: [Frozen<Layer>]) -> Bool {
  any target in deletions { target != "" and shown(stack, target) is none }
}

// Whether an addition would turn a file that remains into a folder, or a folder into a file.
pub spec fn is_wrong_kind(changes: Changes, stack: [Frozen<Layer>], path: Str) -> Bool {
  changes.additions.entries.get(path) is some(entry)
    and remaining(stack, changes.deletions, path) is some(node)
    and (node == :folder) != entry.is_folder()
}

pub spec fn has_conflict(changes: Changes, stack: [Frozen<Layer>]) -> Bool {
  deletes_missing(changes.deletions, stack)
    or any path, _ in changes.additions.entries { is_wrong_kind(changes, stack, path) }
}

// The site gets what was added, loses what was deleted, and keeps everything else.
pub spec fn carries_out(layer: Layer, changes: Changes, stack: [Frozen<Layer>]) -> Bool {
  every path: Str {
    shown_with(stack, layer, path) == match layer_answer(changes.additions, path) {
      :found(node) => node
      :hidden => none
      :unmentioned => remaining(stack, changes.deletions, path)
    }
  }
}

// Returns an empty layer if the site already looks like that.
pub fn Changes.layer_for(self, stack: [Frozen<Layer>]) -> Layer {
  claim fails == has_conflict(self, stack)

  claim if succeeds { carries_out(result, self, stack) }

  // Only what changed takes up space, whatever was deleted.
  claim if succeeds { repeats_no_file(result, stack) }
  claim if succeeds and changes_nothing(result, stack) { result.entries.is_empty() }

  // Each path is then looked up in one layer, however deep the site has grown.
  site: Stack = [Frozen.of(stacks.flatten(stack))]
  prove every path: Str { stack_answer(site, path) == stack_answer(stack, path) }

  markers = deletion_markers(site, deletion_targets(site, @deletions))
  after_deletions = site + [Frozen.of(markers)]
  prove every path: Str {
    shown(after_deletions, path) == remaining(stack, @deletions, path)
  }

  for path, entry in @additions.entries {
    if stacks.resolve(after_deletions, path) is some(node)
        and (node == :folder) != entry.is_folder() {
      fail Conflict.wrong_kind(path)
    }
  }

  trimming.trim(@additions.merged_over(markers), site)
}

// An upload has no markers, so it can't delete anything by itself.
pub spec fn only_adds(layer: Layer) -> Bool {
  every _, entry in layer.entries { entry is :file(_) | :folder }
}

// Nothing that wasn't deleted goes missing, and nothing that was deleted shows unless it was added
// again, even in a folder that's back.
pub proof fn a_seal_does_no_harm(
  layer: Layer,
  changes: Changes,
  stack: [Frozen<Layer>],
  path: Str,
) {
  require carries_out(layer, changes, stack), not has_conflict(changes, stack)
  require only_adds(changes.additions), not changes.additions.entries.has(path)
  claim shown_with(stack, layer, path)
    == if is_deleted(changes.deletions, path) { none } else { shown(stack, path) }

  // If a path remains, so do its folders, since deleting what's above them would delete it too.
  site_paths.beneath_is_transitive()
  prove every folder: Str {
    if is_beneath(path, folder) and remaining(stack, changes.deletions, path) is not none {
      remaining(stack, changes.deletions, folder) == :folder
    }
  } by {
    stacks.shows_a_tree(stack, path, folder)
  }
}

// No layer has an entry for the top folder, so this puts its children in its place.
fn deletion_targets(stack: [Frozen<Layer>], deletions: Set<Text>) -> Set<Text> {
  claim (any target in result { shown(stack, target) is none }) == deletes_missing(deletions, stack)
  claim every path: Str {
    if shown(stack, path) is not none { is_within_any(path, result) == is_deleted(deletions, path) }
  }

  if not deletions.has("") { return deletions }
  var targets = copy deletions
  _ = targets.swap_remove("")
  targets.extend(stacks.list(stack, "", false).keys())

  prove every path: Str {
    if shown(stack, path) is not none { is_within_any(path, targets) }
  } by {
    children_hold_everything(stack, targets, path)
  }

  targets
}

proof fn children_hold_everything(stack: [Frozen<Layer>], children: Set<Text>, path: Str) {
  require every child: Str {
    if shown(stack, child) is not none and site_paths.is_in(child, "", false) {
      children.has(child)
    }
  }

  require shown(stack, path) is not none
  claim is_within_any(path, children)
  decreases path.size

  // A path that isn't a child is in a shown folder, and so within whichever child that one is.
  site_paths.beneath_is_transitive()
  prove every folder: Str {
    if is_beneath(path, folder) { is_within_any(path, children) }
  } by {
    stacks.shows_a_tree(stack, path, folder)
    children_hold_everything(stack, children, folder)
  }
}

fn deletion_markers(stack: [Frozen<Layer>], targets: Set<Text>) -> Layer {
  claim fails == any target in targets { shown(stack, target) is none }
  claim if succeeds {
    every path: Str {
      shown_with(stack, result, path)
        == if is_within_any(path, targets) { none } else { shown(stack, path) }
    }
  }

  var markers = Entries()
  for path in targets {
    invariant every marked, entry in markers { entry == :deleted and targets.has(marked) }
    invariant every target in targets {
      _rest.has(target)
        or (shown(stack, target) is not none
          and any marked, _ in markers { target == marked or is_beneath(target, marked) })
    }

    if stacks.resolve(stack, path) is none { fail Conflict.nothing_to_delete(path) }
    outermost = ancestors(path).first_where(folder => targets.has(folder)) else path
    markers[outermost] = :deleted
  }

  layer = Layer.holding(markers)
  prove every path: Str {
    shown_with(stack, layer, path)
      == if is_within_any(path, targets) { none } else { shown(stack, path) }
  } by {
    site_paths.beneath_is_transitive()
    prove every target in targets {
      if is_beneath(target, path) { shown(stack, path) == :folder }
    } by {
      stacks.shows_a_tree(stack, target, path)
    }
  }

  layer
}
