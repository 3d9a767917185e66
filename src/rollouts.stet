// Rolls a template's release out to the sites that follow its other releases.
import ./catalogs { Catalog, LayerId, Point, Site }
import ./indexes { Layers }
import ./layer_files
import ./stores { Damage, Store }
import ./upgrades { Merge, Upgrade }

// With no sites, it's for all that follow the template.
pub data Request { release: Point, sites: List<Site>, keeps_own: Bool }

// An updated site gains no layer if it would look the same.
pub type Verdict = held_back | updated(LayerId?)
pub data Outcome { conflicts: Set<Text>, verdict: Verdict }

// A site that's left out has no outcome.
pub data Report { outcomes: Map<Site, Outcome> = Map(), damage: Damage = Damage {} }

pub fn roll_out(edit store: Store, request: Request) -> Report {
  var layers = Layers()
  var report = plan(edit store, request, edit layers)
  ready = store.supply(layers, edit report.damage.layers)
  report.leave_out_unless(ready)
  update(edit store.catalog, report.outcomes, request.release)
  report
}

// Reports what `roll_out` would, without reading any file's bytes.
pub fn dry_run(edit store: Store, request: Request) -> Report {
  var layers = Layers()
  var report = plan(edit store, request, edit layers)
  ready = store.foresee_supply(layers, edit report.damage.layers)
  report.leave_out_unless(ready)
  report
}

// Decides about each site from the indexes alone, and adds the layers that they need to `layers`.
fn plan(edit store: Store, request: Request, edit layers: Layers) -> Report {
  var report = Report {}, upgrades = Map<Text, Upgrade>()
  for site in store.catalog.due_for(request.release, request.sites) {
    base = copy store.catalog.follows[site]
    needed = [site, base, request.release].flat_map(name => copy store.catalog.stacks[name])
    if not store.try_to_load(needed, edit report.damage.layers) {
      report.damage.left_out.add(site)
      continue
    }

    if not upgrades.has(base) {
      upgrades[base] = Upgrade.new(store.stack(base), store.stack(request.release))
    }

    report.outcomes[site] =
      decide(upgrades[base].merge(store.stack(site)), request.keeps_own, edit layers)
  }

  report
}

fn decide(take merge: Merge, keeps_own: Bool, edit layers: Layers) -> Outcome {
  Merge { layer, conflicts } = take merge
  if not conflicts.is_empty() and not keeps_own {
    return Outcome { conflicts, verdict: :held_back }
  }

  if layer.entries.is_empty() { return Outcome { conflicts, verdict: :updated(none) } }

  id = layer_files.id_of(layer)
  layers[id] = Frozen.of(layer)
  Outcome { conflicts, verdict: :updated(id) }
}

// Leaves out each site whose new layer isn't ready.
fn Report.leave_out_unless(edit self, ready: Set<LayerId>) {
  for site, outcome in @outcomes {
    if outcome.verdict is :updated(some(id)) and not ready.has(id) { @damage.left_out.add(site) }
  }

  @outcomes.retain((site, _) => not @damage.left_out.has(site))
}

fn update(edit catalog: Catalog, outcomes: Map<Site, Outcome>, release: Point) {
  for site, outcome in outcomes {
    :updated(layer) = outcome.verdict else continue
    if layer is some(id) { catalog.push(site, id) }
    catalog.follow(site, release)
  }
}
