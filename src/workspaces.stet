// The store's stacks and layer indexes, in memory, where maintenance rearranges them. Its fields
// can only be changed here, so a mistake in planning can waste space but can't alter a site.
import ./catalogs { Catalog, LayerId, Stacks, is_site }
import ./differences
import ./indexes {
  Layers, answer, decider, has_all, joined, keeps_layers, more_layers_change_no_path,
  more_layers_change_nothing, shows_file, stack_of,
}
import ./layer_files
import ./layers { Layer, layer_answer }
import ./stacks
import ./trimming
import ./upgrades

pub type Reliances = Set<(Text, LayerId)>  // A stack's name, and a layer.

pub type Workspace {
  pub readonly stacks: Stacks,
  pub readonly layers: Layers,

  // The release that each follower is built on, where both are here.
  pub readonly follows: Map<Text, Text>,

  // The layers that stay in use whatever is done here, since a stack that was left out has them.
  pub readonly pinned: Set<LayerId>,

  // The sites in which sharing mustn't make room, since that might need a damaged layer.
  pub readonly without_room: Set<Text>,

  // The layers that have taken over files from others in a stack, even if it had them already.
  pub readonly relied_on: Reliances = Set(),
}
  claim every _, ids in @stacks { has_all(@layers, ids) }

  // No site or restore point comes or goes, and each shows what it did at every path.
  claim every method { look_the_same(old self, self) }
  claim every method { records_moves(old self, self) }

pub spec fn looks_like(now: Workspace, stacks_before: Stacks, layers_before: Layers) -> Bool {
  every name: Str, path: Str {
    now.stacks.has(name) == stacks_before.has(name)
      and answer(now.layers, now.stacks.get(name) else [], path).node()
        == answer(layers_before, stacks_before.get(name) else [], path).node()
  }
}

pub spec fn look_the_same(was: Workspace, now: Workspace) -> Bool {
  looks_like(now, was.stacks, was.layers)
}

// Each file is in the layer that it was in, or else in one that's `relied_on`.
pub spec fn moves_are_known(now: Workspace, stacks_before: Stacks, layers_before: Layers) -> Bool {
  keeps_layers(layers_before, now.layers) and every name, ids in now.stacks {
    every path: Str {
      if shows_file(now.layers, ids, path) and decider(now.layers, ids, path) is some(id) {
        now.relied_on.has((name, id))
          or decider(layers_before, stacks_before.get(name) else [], path) == id
      }
    }
  }
}

pub spec fn records_moves(was: Workspace, now: Workspace) -> Bool {
  moves_are_known(now, was.stacks, was.layers)
    and every reliance in was.relied_on { now.relied_on.has(reliance) }
}

pub proof fn moves_add_up(first: Workspace, second: Workspace, third: Workspace) {
  require records_moves(first, second), records_moves(second, third), look_the_same(second, third)
  claim records_moves(first, third)
}

// What maintenance does without for some sites, since it might need a damaged layer.
pub data Fallbacks {
  without_room: Set<Text> = Set(),     // Sharing makes no room in these.
  without_release: Set<Text> = Set(),  // These are treated as if they followed nothing.
}

pub fn Fallbacks.names(self) -> Set<Text> { @without_room.union(@without_release) }

// The sites and restore points that are `left_out` needn't have their layers among `layers`.
pub fn Workspace.new(
  catalog: Catalog,
  take layers: Layers,
  left_out: Set<Text>,
  fallbacks: Fallbacks = Fallbacks {},
) -> Workspace {
  require every name, ids in catalog.stacks {
    left_out.has(name) or every id in ids { layers.has(id) }
  }

  claim identical(result.stacks, catalog.stacks_except(left_out))
  claim identical(result.layers, old layers)

  var pinned = Set<LayerId>()
  for name in left_out {
    pinned.extend(catalog.stacks[name].filter(id => layers.has(id)))
  }

  follows = catalog.follows.filter((name, release) => {
    not (left_out.has(name) or left_out.has(release) or fallbacks.without_release.has(name))
  })

  Workspace {
    stacks: catalog.stacks_except(left_out),
    layers,
    follows,
    pinned,
    without_room: fallbacks.without_room,
  }
}

// Unlike `indexes.stack_of`, this checks that the layers are here, so callers needn't prove it.
pub fn Workspace.stack_of(self, ids: [LayerId]) -> stacks.Stack {
  require every id in ids { @layers.has(id) }

  stack_of(@layers, ids)
}

// Counts the stacks that use each layer. All that were left out count as one.
pub fn Workspace.users(self) -> Map<LayerId, Int> {
  var users = Map<LayerId, Int>()
  for _, ids in @stacks {
    for id in Set.of(ids) { users.increment(id) }
  }

  for id in @pinned { users.increment(id) }
  users
}

// The size of the files in the layers that are in use.
pub fn Workspace.bytes_in_use(self) -> Int { @users().keys().sum(id => @layers[id].file_bytes()) }

// The layers that would stay in use if every site gave them up.
pub fn Workspace.lasting_layers(self) -> Set<LayerId> {
  var lasting = copy @pinned
  for name, ids in @stacks {
    if not is_site(name) { lasting.extend(ids) }
  }

  lasting
}

// Lets a layer be part of a base. Returns a stack of just that, or an empty one for an empty layer.
pub fn Workspace.include(edit self, take layer: Layer) -> List<LayerId> {
  claim has_all(@layers, result)
  claim every path: Str {
    answer(@layers, result, path) == layer_answer(old layer, path)
  }

  spec was = self
  added = add(edit @layers, layer)
  proof more_layers_change_no_stack(was.layers, @layers, was.stacks)
  added
}

// Replaces `run` with a single layer, or with none if its layers cancel out. That's built just once
// for all these stacks, which have to begin with `below` and then `run`.
pub fn Workspace.squash_all(edit self, names: [Text], below: [LayerId], run: [LayerId]) {
  require every id in below { @layers.has(id) }, every id in run { @layers.has(id) }

  spec was = self
  flat = stacks.flatten(stack_of(@layers, run))
  squashed = trimming.trim(flat, stack_of(@layers, below))
  var holders = holders_of_trimmed_files(@layers, below, flat, squashed)
  replacement = @include(squashed)
  holders.extend(replacement)

  (bottom, new_bottom) = (below + run, below + replacement[..])
  prove every path: Str { stands_for(@layers, bottom, new_bottom, holders, path) } by {
    joined(@layers, below, run, path)
    joined(@layers, below, replacement, path)
    more_layers_change_nothing(was.layers, @layers, below, path)
    more_layers_change_nothing(was.layers, @layers, run, path)
  }

  spec included = @layers
  for name in names {
    invariant look_the_same(was, self) and records_moves(was, self) and identical(@layers, included)

    @replace_bottom(name, bottom, new_bottom, holders)
  }
}

// Whether `now` shows what `was` does at `path`, from the same layer or else from one of `holders`.
spec fn stands_for(
  layers: Layers,
  was: [LayerId],
  now: [LayerId],
  holders: Set<LayerId>,
  path: Str,
) -> Bool {
  answer(layers, now, path).node() == answer(layers, was, path).node()
    and differences.has_known_holder(layers, was, now, holders, path)
}

fn Workspace.replace_bottom(
  edit self,
  name: Str,
  was: [LayerId],
  now: [LayerId],
  holders: Set<LayerId>,
) {
  require @stacks.has(name), was.size <= @stacks[name].size, @stacks[name][..was.size] == was
  proved require has_all(@layers, now),
    every path: Str { stands_for(@layers, was, now, holders, path) }
  claim identical(@layers, old @layers)

  ids = copy @stacks[name]
  rely(edit @relied_on, name, holders)
  @stacks[name] = now + ids[was.size..]

  prove every path: Str { stands_for(@layers, ids, @stacks[name], holders, path) } by {
    prove ids == was + ids[was.size..]
    joined(@layers, was, ids[was.size..], path)
    joined(@layers, now, ids[was.size..], path)
  }
}

// Gives one stack the layers of `base`, and on top of those a layer with all that it shows
// differently, if there's anything.
pub fn Workspace.rebase(edit self, name: Str, base: [LayerId]) {
  require @stacks.has(name), every id in base { @layers.has(id) }

  @rebase_all([copy name], copy @stacks[name], base)
}

// Does that just once for several stacks, to the `bottom` layers that they all begin with.
pub fn Workspace.rebase_all(edit self, names: [Text], bottom: [LayerId], base: [LayerId]) {
  require every id in bottom { @layers.has(id) }, every id in base { @layers.has(id) }

  spec was = self
  difference = differences.between(@layers, bottom, base)
  correction =
    upgrades.correction(stack_of(@layers, base), stack_of(@layers, bottom), difference.changed)
  on_top = @include(correction)
  holders = difference.holders.union(Set.of(on_top))

  new_bottom = base + on_top[..]
  prove every path: Str { stands_for(@layers, bottom, new_bottom, holders, path) } by {
    joined(@layers, base, on_top, path)
    more_layers_change_nothing(was.layers, @layers, base, path)
    more_layers_change_nothing(was.layers, @layers, bottom, path)
    cases decider(@layers, on_top, path) is none
  }

  spec included = @layers
  for name in names {
    invariant look_the_same(was, self) and records_moves(was, self) and identical(@layers, included)

    @replace_bottom(name, bottom, new_bottom, holders)
  }
}

proof fn more_layers_change_no_stack(was: Layers, now: Layers, stacks: Stacks) {
  require keeps_layers(was, now), every _, ids in stacks { has_all(was, ids) }
  claim every _, ids in stacks {
    every path: Str {
      answer(now, ids, path) == answer(was, ids, path)
        and decider(now, ids, path) == decider(was, ids, path)
    }
  } by {
    more_layers_change_no_path(was, now, ids)
  }
}

fn rely(edit relied_on: Reliances, name: Str, ids: Set<LayerId>) {
  claim every reliance in old relied_on { relied_on.has(reliance) }
  claim every id in ids { relied_on.has((name, id)) }

  for id in ids { relied_on.add((name, id)) }
}

// Returns the layers of `below` that show the files that `whole` has and `trimmed` doesn't.
fn holders_of_trimmed_files(
  layers: Layers,
  below: [LayerId],
  whole: Layer,
  trimmed: Layer,
) -> Set<LayerId> {
  claim every path, entry in whole.entries {
    if entry is :file(_) and not trimmed.entries.has(path) and shows_file(layers, below, path) {
      decider(layers, below, path) is some(id) and result.has(id)
    }
  }

  var holders = Set<LayerId>()
  for path, entry in whole.entries {
    if entry is :file(_) and not trimmed.entries.has(path) {
      holder = indexes.holder(layers, below, path)
      holders.add(holder else panic("a file is trimmed only if a layer below has it"))
    }
  }

  holders
}

// Splits each of the given layers, in every stack that uses it, into what's left of it and, on top
// of that, the shared layer that it's given with.
pub fn Workspace.share(edit self, splits: [(LayerId, Frozen<Layer>)]) {
  spec was = self
  var layers = copy @layers, replacements = Replacements()
  for (id, shared) in splits {
    invariant keeps_layers(was.layers, layers) and are_faithful(replacements, was.layers, layers)

    spec before = layers
    remainder = add(edit layers, @layers[id].remainder_under(shared))
    spec between = layers
    on_top = add(edit layers, copy shared.value)
    prove every path: Str {
      answer(layers, remainder + on_top, path) == layer_answer(was.layers[id], path)
    } by {
      joined(layers, remainder, on_top, path)
      more_layers_change_nothing(between, layers, remainder, path)
    }

    prove every _, ids in replacements {
      every path: Str { answer(layers, ids, path) == answer(before, ids, path) }
    } by {
      more_layers_change_no_path(before, layers, ids)
    }

    replacements[id] = remainder[..] + on_top[..]
  }

  var rewritten = Stacks()
  for name, ids in @stacks {
    invariant every other: Str {
      rewritten.has(other) == (@stacks.has(other) and not _rest.has(other))
    }

    invariant every other, stack in rewritten {
      has_all(layers, stack) and every path: Str {
        answer(layers, stack, path) == answer(@layers, @stacks[other], path)
          and is_kept_or_replaced(
            decider(layers, stack, path),
            decider(@layers, @stacks[other], path),
            replacements,
          )
      }
    }

    rewritten[name] = replaced(ids, replacements, @layers, layers)
  }

  relied_on = with_pieces(@relied_on, @stacks, replacements)
  self = Workspace {
    stacks: rewritten,
    layers,
    follows: @follows,
    pinned: @pinned,
    without_room: @without_room,
    relied_on,
  }
}

type Replacements = Map<LayerId, List<LayerId>>

fn with_pieces(take relied_on: Reliances, stacks: Stacks, replacements: Replacements) -> Reliances {
  claim every reliance in old relied_on { result.has(reliance) }
  claim every name, ids in stacks {
    every id in ids {
      every piece in replacements.get(id) else [] { result.has((name, piece)) }
    }
  }

  for name, ids in stacks {
    for id in ids {
      if replacements.get(id) is some(pieces) { rely(edit relied_on, name, Set.of(pieces)) }
    }
  }

  relied_on
}

// Each replacement answers as its layer did.
spec fn are_faithful(replacements: Replacements, was: Layers, now: Layers) -> Bool {
  every id, ids in replacements {
    was.has(id)
      and has_all(now, ids)
      and every path: Str { answer(now, ids, path) == layer_answer(was[id], path) }
  }
}

spec fn is_kept_or_replaced(now: LayerId?, was: LayerId?, replacements: Replacements) -> Bool {
  now == was
    or (now is some(piece)
      and was is some(id)
      and replacements.get(id) is some(pieces)
      and pieces.has(piece))
}

fn replaced(ids: [LayerId], replacements: Replacements, was: Layers, now: Layers) -> List<LayerId> {
  proved require has_all(was, ids), keeps_layers(was, now), are_faithful(replacements, was, now)
  claim has_all(now, result)
  claim every path: Str { answer(now, result, path) == answer(was, ids, path) }
  claim every path: Str {
    is_kept_or_replaced(decider(now, result, path), decider(was, ids, path), replacements)
  }

  var stack = List<LayerId>()
  for at, id in ids {
    invariant every path: Str { answer(now, stack, path) == answer(was, ids[..at], path) }
    invariant every path: Str {
      is_kept_or_replaced(decider(now, stack, path), decider(was, ids[..at], path), replacements)
    }

    pieces: List<LayerId> = replacements.get(id) else [id]
    prove every path: Str {
      answer(now, stack + pieces, path) == answer(was, ids[..at + 1], path)
        and is_kept_or_replaced(
          decider(now, stack + pieces, path),
          decider(was, ids[..at + 1], path),
          replacements,
        )
    } by {
      joined(now, stack, pieces, path)
    }

    stack.extend(pieces)
  }

  stack
}

// Returns a stack of just this layer, or an empty stack for an empty layer.
fn add(edit layers: Layers, take layer: Layer) -> List<LayerId> {
  claim keeps_layers(old layers, layers) and has_all(layers, result)
  claim every path: Str {
    answer(layers, result, path) == layer_answer(old layer, path)
  }

  if layer.entries.is_empty() { return [] }
  id = layer_files.id_of(layer)
  if layers.get(id) is some(known) {
    if known.entries != layer.entries { panic("two indexes have the same SHA-256 digest") }
  } else {
    layers[id] = Frozen.of(layer)
  }

  [id]
}
