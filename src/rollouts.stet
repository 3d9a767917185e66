// Rolls a template's release out to the sites that follow its other releases.
import ./catalogs { Catalog, LayerId, Point, Site, is_due }
import ./indexes { Layers }
import ./layer_files
import ./layers { Layer }
import ./stores { Damage, Store, has_true_ids, is_vouched_for }
import ./upgrades { Merge, Upgrade }

// With no sites, it's for all that follow the template.
pub data Request { release: Point, sites: List<Site>, keeps_own: Bool }

// An updated site gains no layer if it would look the same.
pub type Verdict = held_back | updated(LayerId?)
pub data Outcome { conflicts: Set<Text>, verdict: Verdict }

// A site that's left out has no outcome.
pub data Report { outcomes: Map<Site, Outcome> = Map(), damage: Damage = Damage {} }

// A site that's updated gains its layer, if it has one, and follows the release. Any other site or
// restore point is just as it was.
spec fn is_carried_out(
  was: Catalog,
  now: Catalog,
  name: Str,
  verdict: Verdict?,
  release: Point,
) -> Bool {
  if verdict is some(:updated(layer)) {
    now.follows.get(name) == release
      and was.stacks.get(name) is some(ids)
      and now.stacks.get(name) == if layer is some(id) { ids + [id] } else { ids }
  } else {
    now.follows.get(name) == was.follows.get(name) and now.stacks.get(name) == was.stacks.get(name)
  }
}

// Each site that's due has an outcome or is left out, and no other site is mentioned.
spec fn accounts_for_all(report: Report, catalog: Catalog, request: Request) -> Bool {
  every site: Site {
    (has_outcome, is_left_out) = (report.outcomes.has(site), report.damage.left_out.has(site))
    if is_due(catalog, site, request.release, request.sites) {
      has_outcome != is_left_out
    } else {
      not has_outcome and not is_left_out
    }
  }
}

// Whether the outcome is that of merging the site's own layers, from the release that it follows to
// the one that was asked for.
spec fn is_from_its_merge(
  outcome: Outcome,
  site: Site,
  catalog: Catalog,
  request: Request,
) -> Bool {
  catalog.follows.get(site) is some(base)
    and any Upgrade.merge(upgrade, stack) returned merge {
      was_read(site, stack)
        and was_read(base, upgrade.base)
        and was_read(request.release, upgrade.release)
        and is_outcome_of(outcome, merge, request.keeps_own)
    }
}

spec fn was_read(name: Str, stack: [Frozen<Layer>]) -> Bool {
  any Store.stack(_, asked) returned found { asked == name and identical(found[..], stack) }
}

spec fn is_outcome_of(outcome: Outcome, merge: Merge, keeps_own: Bool) -> Bool {
  may_update = merge.conflicts.is_empty() or keeps_own
  identical(outcome.conflicts, merge.conflicts) and match outcome.verdict {
    :held_back => not may_update
    :updated(none) => may_update and merge.layer.entries.is_empty()
    :updated(some(id)) =>
      may_update and not merge.layer.entries.is_empty() and id == layer_files.id_of(merge.layer)
  }
}

pub fn roll_out(edit store: Store, request: Request) -> Report {
  claim if succeeds { accounts_for_all(result, old store.catalog, request) }
  claim if succeeds {
    every site, outcome in result.outcomes {
      is_from_its_merge(outcome, site, old store.catalog, request)
    }
  }

  claim if succeeds {
    every name: Str {
      is_carried_out(
        old store.catalog,
        store.catalog,
        name,
        result.outcomes.get(name)?.verdict,
        request.release,
      )
    }
  }

  // No site gains a layer unless that has just been written, or checked for damage.
  claim if succeeds {
    every _, outcome in result.outcomes {
      if outcome.verdict is :updated(some(id)) { is_vouched_for(id) }
    }
  }

  var layers = Layers()
  var report = plan(edit store, request, edit layers)
  ready = store.supply(layers, edit report.damage.layers)
  report.leave_out_unless(ready)
  update(edit store.catalog, report.outcomes, request.release)
  report
}

// Reports what `roll_out` would, without reading any file's bytes.
pub fn dry_run(edit store: Store, request: Request) -> Report {
  var layers = Layers()
  var report = plan(edit store, request, edit layers)
  ready = store.foresee_supply(layers, edit report.damage.layers)
  report.leave_out_unless(ready)
  report
}

// Decides about each site from the indexes alone, and adds the layers that they need to `layers`.
fn plan(edit store: Store, request: Request, edit layers: Layers) -> Report {
  claim identical(store.catalog, old store.catalog)
  claim if succeeds { accounts_for_all(result, store.catalog, request) }
  claim if succeeds {
    every site, outcome in result.outcomes {
      is_from_its_merge(outcome, site, store.catalog, request)
    }
  }

  claim if has_true_ids(old layers) { has_true_ids(layers) }

  due = store.catalog.due_for(request.release, request.sites)
  var report = Report {}, upgrades = Map<Text, Upgrade>()
  for site in due {
    invariant identical(store.catalog, old store.catalog)
    invariant if has_true_ids(old layers) { has_true_ids(layers) }
    invariant every other: Site {
      (has_outcome, is_left_out) = (report.outcomes.has(other), report.damage.left_out.has(other))
      if due.has(other) and not _rest.has(other) {
        has_outcome != is_left_out
      } else {
        not has_outcome and not is_left_out
      }
    }

    invariant every name, upgrade in upgrades {
      was_read(name, upgrade.base) and was_read(request.release, upgrade.release)
    }

    invariant every other, outcome in report.outcomes {
      is_from_its_merge(outcome, other, store.catalog, request)
    }

    base = copy store.catalog.follows[site]
    needed = [site, base, request.release].flat_map(name => copy store.catalog.stacks[name])
    if not store.try_to_load(needed, edit report.damage.layers) {
      report.damage.left_out.add(site)
      continue
    }

    if not upgrades.has(base) {
      upgrades[base] = Upgrade.new(store.stack(base), store.stack(request.release))
    }

    report.outcomes[site] =
      decide(upgrades[base].merge(store.stack(site)), request.keeps_own, edit layers)
  }

  report
}

fn decide(take merge: Merge, keeps_own: Bool, edit layers: Layers) -> Outcome {
  Merge { layer, conflicts } = take merge
  if not conflicts.is_empty() and not keeps_own {
    return Outcome { conflicts, verdict: :held_back }
  }

  if layer.entries.is_empty() { return Outcome { conflicts, verdict: :updated(none) } }

  id = layer_files.id_of(layer)
  layers[id] = Frozen.of(layer)
  Outcome { conflicts, verdict: :updated(id) }
}

// Leaves out each site whose new layer isn't ready.
fn Report.leave_out_unless(edit self, ready: Set<LayerId>) {
  claim every site: Str {
    if (old @outcomes).get(site) is some(outcome) and outcome.lacks_layer(ready) {
      not @outcomes.has(site) and @damage.left_out.has(site)
    } else {
      identical(@outcomes.get(site), (old @outcomes).get(site))
        and @damage.left_out.has(site) == (old @damage).left_out.has(site)
    }
  }

  for site, outcome in @outcomes {
    invariant identical(@outcomes, old @outcomes)
    invariant every other: Str {
      @damage.left_out.has(other)
        == ((old @damage).left_out.has(other)
          or (not _rest.has(other)
            and @outcomes.get(other) is some(done)
            and done.lacks_layer(ready)))
    }

    if outcome.lacks_layer(ready) { @damage.left_out.add(site) }
  }

  @outcomes.retain((_, outcome) => not outcome.lacks_layer(ready))
}

fn Outcome.lacks_layer(self, ready: Set<LayerId>) -> Bool {
  @verdict is :updated(some(id)) and not ready.has(id)
}

fn update(edit catalog: Catalog, outcomes: Map<Site, Outcome>, release: Point) {
  claim if succeeds {
    every name: Str {
      is_carried_out(old catalog, catalog, name, outcomes.get(name)?.verdict, release)
    }
  }

  for site, outcome in outcomes {
    invariant every name: Str {
      verdict = if _rest.has(name) { none } else { outcomes.get(name)?.verdict }
      is_carried_out(old catalog, catalog, name, verdict, release)
    }

    :updated(layer) = outcome.verdict else continue
    if layer is some(id) { catalog.push(site, id) }
    catalog.follow(site, release)
  }
}
