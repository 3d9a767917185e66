// Chooses which identical additions to move into shared layers.
//
// Finding the files and the layers that would save the most is NP-hard, so this is greedy. It works
// in rounds, and splits a layer at most once in each. Every round frees some space, so they end.
import ./catalogs { is_site }
import ./outlines { Outlines }
import ./rebasing { Trial }
import ./room { Survey }
import ./rounds { RoomSearch, Round, Scope, splits_for }
import ./squashing { Depth }
import ./workspaces { Workspace, look_the_same, records_moves }

pub type Saving = Int where it >= 1, "must be at least 1"

pub data Policy {
  min_saving: Saving,  // The fewest bytes that a shared layer has to save.
  max_depth: Depth,    // No site is taken past this, since squashing would only undo the work.
}

pub spec fn keeps_within(max_depth: Int, was: Workspace, now: Workspace) -> Bool {
  every name, ids in was.stacks {
    if is_site(name) and ids.size <= max_depth { now.stacks[name].size <= max_depth }
  }
}

// Enough is saved, after any copies, and no site is taken past the limit.
pub spec fn keeps_to(policy: Policy, was: Workspace, now: Workspace) -> Bool {
  was.bytes_in_use() - now.bytes_in_use() >= policy.min_saving
    and keeps_within(policy.max_depth, was, now)
}

// Returns how many bytes of files the layers in use have lost.
pub fn share_additions(edit workspace: Workspace, policy: Policy) -> Int {
  claim look_the_same(old workspace, workspace)
  claim records_moves(old workspace, workspace)
  claim result == (old workspace).bytes_in_use() - workspace.bytes_in_use()

  bytes_before = workspace.bytes_in_use()

  // Followers go back to their release's layers first, so that those aren't split to match their
  // copies. But any that would then have less room wait until the other additions have had theirs.
  _ = share_releases(edit workspace, policy, may_deepen: false)
  var round = share_in_spare_room(edit workspace, policy), known = Outlines.new()
  spec filled = workspace
  _ = exhaust(:moving_followers, edit workspace, edit round, policy, edit known)
  proof workspaces.moves_add_up(old workspace, filled, workspace)

  // Either of these may give the other more to do. Followers are slow to try, so they're only tried
  // again once there's no more room to make.
  loop {
    spec before = workspace
    has_saved = exhaust(:making_room, edit workspace, edit round, policy, edit known)
      and exhaust(:moving_followers, edit workspace, edit round, policy, edit known)
    proof workspaces.moves_add_up(old workspace, before, workspace)
    if not has_saved { break }
  }

  bytes_before - workspace.bytes_in_use()
}

// Shares all that fits in the room that the sites have. Returns the round that found nothing more.
fn share_in_spare_room(edit workspace: Workspace, policy: Policy) -> Round {
  claim look_the_same(old workspace, workspace)
  claim records_moves(old workspace, workspace)

  loop {
    round = Round.of(workspace, policy)
    plans = round.plan_in_spare_room(policy.min_saving)
    if plans.is_empty() { return round }
    spec before = workspace
    workspace.share(splits_for(plans))
    proof workspaces.moves_add_up(old workspace, before, workspace)
  }
}

// The ways to save more, once the spare room has been used.
type Means = moving_followers | making_room

// Uses `means` for as long as that saves enough, and after each time, any spare room that it has
// left. Returns whether it saved anything. `round` is the workspace's, and is kept up to date.
fn exhaust(
  means: Means,
  edit workspace: Workspace,
  edit round: Round,
  policy: Policy,
  edit known: Outlines,
) -> Bool {
  claim look_the_same(old workspace, workspace)
  claim records_moves(old workspace, workspace)

  var has_saved = false
  loop {
    spec before = workspace
    saves = match means {
      :moving_followers => share_releases(edit workspace, policy, may_deepen: true)
      :making_room => share_with_new_room(edit workspace, round, policy, edit known)
    }

    proof workspaces.moves_add_up(old workspace, before, workspace)
    if not saves { return has_saved }
    has_saved = true
    round = share_in_spare_room(edit workspace, policy)
  }
}

// Has followers give up their copies of their release's files. Returns whether that saved enough.
fn share_releases(edit workspace: Workspace, policy: Policy, may_deepen: Bool) -> Bool {
  claim look_the_same(old workspace, workspace)
  claim records_moves(old workspace, workspace)

  followers = rebasing.followers_with_copies(workspace)
  trial = Trial { followers, max_depth: policy.max_depth, may_deepen }
  moved = rebasing.rebase_those_who_gain(trial, workspace, rival: workspace) else return false
  if workspace.bytes_in_use() - moved.bytes_in_use() < policy.min_saving { return false }
  workspace = moved
  true
}

// Among many overlapping additions there's no end of plans that don't pay. The most promising come
// first, so a scope is given up once this many tries in a row have failed.
const max_tries = 32

// Plans the round as if the sites at the limit had room, and makes that where it pays. Returns
// whether it did anywhere.
fn share_with_new_room(
  edit workspace: Workspace,
  round: Round,
  policy: Policy,
  edit known: Outlines,
) -> Bool {
  claim look_the_same(old workspace, workspace)
  claim records_moves(old workspace, workspace)
  claim if result {
    keeps_to(policy, old workspace, workspace)
  } else {
    identical(workspace, old workspace)
  }

  // A single layer can't be both a site's own and shared.
  if policy.max_depth == 1 { return false }
  if not round.has_anchor() { return false }

  survey = Survey.of(workspace, edit known)
  var search = RoomSearch { closed: workspace.without_room }
  for scope in Scope.all {
    search.scope = scope
    search.tries_anchors = true
    if scope == :where_free { search.closed.add_all(survey.sites_without_free_room()) }
    for _ in 0..max_tries {
      plans = round.plan_with_new_room(policy.min_saving, search)
      if plans.is_empty() { break }
      if room.share_where_it_pays(plans, workspace, survey, policy, edit known) is some(shared) {
        workspace = shared
        return true
      }

      // Those plans may have kept better ones from their sites. A group's anchors all propose much
      // the same, so only the groups are tried again.
      search.refused.extend(plans.map(plan => (copy plan.holders, plan.bytes)))
      search.tries_anchors = false
    }
  }

  false
}
