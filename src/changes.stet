// Turns a customer's changes into the layer that goes on top of their site.
import ./layers { Entries, Layer, Node, layer_answer }
import ./site_paths { ancestors, is_beneath }
import ./stacks { Stack, shown, shown_with, stack_answer }
import ./trimming { changes_nothing, repeats_no_file }

// The deletions come first, so a folder that's in both is replaced, and not merged.
pub data Changes { deletions: Set<Text>, additions: Layer }

pub type Conflict =
  | nothing_to_delete(Text)
  | wrong_kind(Text)  // A file would replace a folder that wasn't deleted, or the other way around.

pub spec fn is_deleted(deletions: Set<Text>, path: Str) -> Bool {
  any target in deletions { path == target or is_beneath(path, target) }
}

// What the site shows after the deletions.
pub spec fn remaining(stack: [Frozen<Layer>], deletions: Set<Text>, path: Str) -> Node? {
  if is_deleted(deletions, path) { none } else { shown(stack, path) }
}

// Whether an addition would turn a file that remains into a folder, or a folder into a file.
pub spec fn is_wrong_kind(changes: Changes, stack: [Frozen<Layer>], path: Str) -> Bool {
  changes.additions.entries.get(path) is some(entry)
    and remaining(stack, changes.deletions, path) is some(node)
    and (node == :folder) != entry.is_folder()
}

pub spec fn has_conflict(changes: Changes, stack: [Frozen<Layer>]) -> Bool {
  (any target in changes.deletions { shown(stack, target) is none })
    or any path, _ in changes.additions.entries { is_wrong_kind(changes, stack, path) }
}

// Returns an empty layer if the site already looks like that.
pub fn Changes.layer_for(self, stack: [Frozen<Layer>]) -> Layer {
  claim fails == has_conflict(self, stack)

  // The site gets what was added, loses what was deleted, and keeps everything else.
  claim if succeeds {
    every path: Str {
      shown_with(stack, result, path) == match layer_answer(@additions, path) {
        :found(node) => node
        :hidden => none
        :unmentioned => remaining(stack, @deletions, path)
      }
    }
  }

  // Only what changed takes up space, whatever was deleted.
  claim if succeeds { repeats_no_file(result, stack) }
  claim if succeeds and changes_nothing(result, stack) { result.entries.is_empty() }

  // Each path is then looked up in one layer, however deep the site has grown.
  site: Stack = [Frozen.of(stacks.flatten(stack))]
  prove every path: Str { stack_answer(site, path) == stack_answer(stack, path) }

  markers = deletion_markers(site, @deletions)
  after_deletions = site + [Frozen.of(markers)]
  prove every path: Str {
    shown(after_deletions, path) == remaining(stack, @deletions, path)
  }

  for path, entry in @additions.entries {
    invariant every other, _ in @additions.entries {
      _rest.has(other) or not is_wrong_kind(self, stack, other)
    }

    if stacks.resolve(after_deletions, path) is some(node)
        and (node == :folder) != entry.is_folder() {
      fail Conflict.wrong_kind(path)
    }
  }

  trimming.trim(@additions.merged_over(markers), site)
}

fn deletion_markers(stack: [Frozen<Layer>], deletions: Set<Text>) -> Layer {
  claim fails == any target in deletions { shown(stack, target) is none }
  claim if succeeds {
    every path: Str {
      shown_with(stack, result, path) == remaining(stack, deletions, path)
    }
  }

  var markers = Entries()
  for path in deletions {
    invariant every marked, entry in markers { entry == :deleted and deletions.has(marked) }
    invariant every target in deletions {
      _rest.has(target)
        or (shown(stack, target) is not none
          and any marked, _ in markers { target == marked or is_beneath(target, marked) })
    }

    if stacks.resolve(stack, path) is none { fail Conflict.nothing_to_delete(path) }
    outermost = ancestors(path).first_where(folder => deletions.has(folder)) else path
    markers[outermost] = :deleted
  }

  layer = Layer.holding(markers)
  prove every path: Str {
    shown_with(stack, layer, path) == remaining(stack, deletions, path)
  } by {
    site_paths.beneath_is_transitive()
    prove every target in deletions {
      if is_beneath(target, path) { shown(stack, path) == :folder }
    } by {
      stacks.shows_a_tree(stack, target, path)
    }
  }

  layer
}
