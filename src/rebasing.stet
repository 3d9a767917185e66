// Chooses which followers to put back on the layers of the release that they follow, and how.
//
// A site takes each release as a layer on top of its own changes. Squashing such a stack where it
// stands would copy the releases into every site. With the release's layers at the bottom, only
// they need squashing, and that's done once for all its followers.
import ./catalogs { LayerId, is_site }
import ./differences
import ./indexes
import ./layers { Entries, Layer }
import ./squashing { Depth }
import ./stacks
import ./workspaces { Workspace, look_the_same, records_moves }

// Returns the sites that have some of their release's files in layers that aren't at the bottom of
// both stacks, with those layers.
pub fn displaced_layers(workspace: Workspace) -> Map<Text, List<LayerId>> {
  var displaced = Map<Text, List<LayerId>>()
  for release, sites in followers(workspace) {
    base = workspace.stacks[release]
    var verdicts = Map<LayerId, Bool>()
    for site in sites {
      ids = workspace.stacks[site]
      var common = 0
      while common < ids.size and base.get(common) == ids[common] { common += 1 }
      for id in ids[common..] {
        if verdicts.get_or_insert_by(id, () => has_a_file_of(workspace, id, base)) {
          displaced.get_or_insert(site, []).push(id)
        }
      }
    }
  }

  displaced
}

// Returns the followers that may be keeping copies of their release's files for themselves. One
// copy that most of them use isn't counted, since a release that's too deep has to have that.
pub fn followers_with_copies(workspace: Workspace) -> List<Text> {
  (displaced, users, lasting) =
    (displaced_layers(workspace), workspace.users(), workspace.lasting_layers())
  followers(workspace).values().flat_map(sites => {
    sites.filter(site => {
      displaced.get(site) is some(ids)
        and ids.any(id => not lasting.has(id) and is_used_by_few(users[id], sites.size))
    })
  })
}

// The site that asks is one of the layer's users, and only the others count. Otherwise a site's own
// copy would pass for the common one whenever its release has just one or two followers.
fn is_used_by_few(user_count: Int, follower_count: Int) -> Bool {
  others = user_count - 1
  2 * others < follower_count
}

// The sites that follow each release.
fn followers(workspace: Workspace) -> Map<Text, List<Text>> {
  workspace.follows.keys().filter(is_site).group_by(site => copy workspace.follows[site])
}

fn has_a_file_of(workspace: Workspace, id: LayerId, base: [LayerId]) -> Bool {
  release = workspace.stack_of(base)
  workspace.layers[id].entries.any((path, entry) => {
    entry is :file(_) and release.any(layer => layer.entries.get(path) == entry)
  })
}

pub data Trial {
  followers: List<Text>,
  max_depth: Depth,
  also_squashed: List<Text> = [],  // The sites to bring within the limit even if they don't move.
  may_deepen: Bool = false,  // Whether a follower may end up with more layers than in the rival.
}

// Returns `start` with those of the followers rebased that then take less space than in `rival`.
// Returns none if there are none.
pub fn rebase_those_who_gain(trial: Trial, start: Workspace, rival: Workspace) -> Workspace? {
  claim if result is some(moved) { look_the_same(start, moved) and records_moves(start, moved) }

  if trial.followers.is_empty() { return none }
  moved = rebase_and_squash(trial, start)
  (charges, rival_charges) = (charges_of_layers(moved), charges_of_layers(rival))
  gainers = trial.followers.filter(site => {
    (ids, rival_ids) = (moved.stacks[site], rival.stacks[site])
    (trial.may_deepen or ids.size <= rival_ids.size)
      and ids.sum(id => charges[id]) < rival_ids.sum(id => rival_charges[id])
  })

  if gainers.size == trial.followers.size { return moved }
  if gainers.is_empty() { return none }
  rebase_and_squash(Trial { ..trial, followers: gainers }, start)
}

// The space that each user of a layer is to blame for. That's none if the layer stays in any case.
type Charges = Map<LayerId, Int>

fn charges_of_layers(workspace: Workspace) -> Charges {
  lasting = workspace.lasting_layers()
  Map.of(workspace.users().into_list(), ((id, users)) => {
    (id, if lasting.has(id) { 0 } else { workspace.layers[id].file_bytes() / users })
  })
}

fn rebase_and_squash(trial: Trial, start: Workspace) -> Workspace {
  claim look_the_same(start, result) and records_moves(start, result)

  var workspace = copy start
  charges = charges_of_layers(start)
  for release, sites in trial.followers.group_by(site => copy start.follows[site]) {
    invariant look_the_same(start, workspace) and records_moves(start, workspace)

    rebase(edit workspace, sites, start.stacks[release], charges)
  }

  squashing.squash_sites(edit workspace, trial.followers + trial.also_squashed, trial.max_depth)
  workspace
}

// What a site shows that its release doesn't.
data Own {
  paths: Set<Text>,
  files: Map<LayerId, Entries>,  // By the layer that has them.
}

// `ids` has the layers that the site began with, which show the same as those that it has now.
fn Own.of(workspace: Workspace, site: Str, ids: [LayerId], base: [LayerId]) -> Own {
  stack = workspace.stack_of(ids)
  paths = differences.between(workspace.layers, base, workspace.stacks[site]).changed
  var files = Map<LayerId, Entries>()
  for path in paths {
    :file(content) = stacks.resolve(stack, path) else continue
    holder = indexes.holder(workspace.layers, ids, path) else panic("a layer has the file")
    files.get_or_insert(holder, Map())[path] = :file(content)
  }

  Own { paths, files }
}

// A site's own files are gathered in one new layer, except for those that are cheaper to go on
// reading from a layer that others have too, such as a plugin's or a restore point's.
fn rebase(edit workspace: Workspace, sites: [Text], base: [LayerId], charges: Charges) {
  claim look_the_same(old workspace, workspace) and records_moves(old workspace, workspace)

  stacks_before = sites.map(site => copy workspace.stacks[site])
  rebase_common_copies(edit workspace, sites, base)
  owns = List.filled_by(sites.size, at => Own.of(workspace, sites[at], stacks_before[at], base))
  var offers = Map<LayerId, List<Offer>>()
  for id, wishes in wishes_by_layer(owns) {
    invariant look_the_same(old workspace, workspace) and records_moves(old workspace, workspace)

    if charges[id] == workspace.layers[id].file_bytes() { continue }

    // The layer may also have an old release's files, and then its users can share just the rest.
    part = workspace.include(common_part(wishes))
    offers[id] = [Offer.of(workspace, base, id, charges[id])] + part.map(
      new => Offer.of(workspace, base, new, workspace.layers[new].file_bytes() / wishes.size)
    )
  }

  for at, site in sites {
    invariant look_the_same(old workspace, workspace) and records_moves(old workspace, workspace)

    kept = stacks_before[at].filter_map(id => {
      best_offer(workspace, try offers.get(id), try owns[at].files.get(id), owns[at].paths)
    })

    spec before = workspace

    // allow(slow-guard): a stack has only a few layers
    workspace.rebase(site, base + Set.of(kept).keys())
    proof workspaces.moves_add_up(old workspace, before, workspace)
  }
}

// The followers of a deep release begin with the same copy of it, which is slow to compare with the
// release. So that's rebased once for them all.
fn rebase_common_copies(edit workspace: Workspace, sites: [Text], base: [LayerId]) {
  claim look_the_same(old workspace, workspace) and records_moves(old workspace, workspace)

  var users = Map<LayerId, Int>()
  for site in sites {
    for id in workspace.stacks[site] { users.increment(id) }
  }

  common = users.filter((id, count) => count > 1 and has_a_file_of(workspace, id, base))
  by_bottom = sites.group_by(site => {
    ids = workspace.stacks[site]
    copy ids[..ids.find_where(id => not common.has(id) and not base.has(id)) else ids.size]
  })

  for bottom, alike in by_bottom {
    if alike.size == 1 or bottom.all(id => base.has(id)) { continue }
    spec before = workspace
    workspace.rebase_all(alike, bottom, base)
    proof workspaces.moves_add_up(old workspace, before, workspace)
  }
}

// For each layer, the files that each site which needs it would read from there.
fn wishes_by_layer(owns: [Own]) -> Map<LayerId, List<Entries>> {
  var wishes = Map<LayerId, List<Entries>>()
  for own in owns {
    for id, files in own.files { wishes.get_or_insert(id, []).push(files) }
  }

  wishes
}

// Returns a layer with the files that more than one site wants.
fn common_part(wishes: [Entries]) -> Layer {
  var seen = Set<Str>(), common = Entries()
  for files in wishes {
    for path, entry in files {
      if seen.has(path) { common[path] = entry } else { seen.add(path) }
    }
  }

  Layer.holding(common)
}

// A layer that a site could have on top of its release.
data Offer {
  id: LayerId,
  charge: Int,                 // The part of its size that the site would be to blame for.
  hidden: List<(Text, Size)>,  // The release's files that it would hide, with their sizes.
}

fn Offer.of(workspace: Workspace, base: [LayerId], id: LayerId, charge: Int) -> Offer {
  release = workspace.stack_of(base)
  changed = differences.between(workspace.layers, base, base + [id]).changed
  hidden = changed.filter_map(path => {
    if stacks.resolve(release, path) is some(:file(content)) {
      (copy path, content.size)
    } else {
      none
    }
  })

  Offer { id, charge, hidden }
}

// Returns none if the site does best to have its own copy of `files`. With an offer, it still needs
// a copy of those that aren't in it, and of the release's files that it shows and the offer hides.
fn best_offer(workspace: Workspace, offers: [Offer], files: Entries, own: Set<Text>) -> LayerId? {
  savings = offers.map(offer => {
    offered = workspace.layers[offer.id].entries
    spared = files.filter_map((path, entry) => {
      if entry is :file(content) and offered.has(path) { content.size } else { none }
    })

    spared.sum()
      - offer.charge
      - offer.hidden.sum(((path, size)) => if own.has(path) { 0 } else { size })
  })

  at = try savings.find_max_by(saving => saving)
  if savings[at] > 0 { offers[at].id } else { none }
}
