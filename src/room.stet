// Chooses where it pays to make room for a shared layer in sites at the depth limit.
//
// Their layers are split first, which takes them past the limit, and then others are joined. It
// takes many tries to find who gains by that, so they're made on outlines of the layers, and only
// the last is carried out.
import ./catalogs { LayerId, is_site }
import ./drafts { Demand, Demands, Draft, Step, is_in_use }
import ./outlines { Outline, Outlines }
import ./rounds { Plan, splits_for }
import ./sharing { Policy }
import ./squashing { Depth }
import ./workspaces { Workspace, look_the_same, records_moves }

// Returns `start` with as much of the plans carried out as saves enough, after the copies that
// making room costs. Returns none if nothing does. No site may be split by two of the plans.
pub fn share_where_it_pays(
  take plans: List<Plan>,
  start: Workspace,
  survey: Survey,
  policy: Policy,
  edit known: Outlines,
) -> Workspace? {
  claim if result is some(end) { look_the_same(start, end) and records_moves(start, end) }
  claim if result is some(end) { sharing.keeps_to(policy, start, end) }

  // Sites may bear the cost of a copy together, so when some drop out the rest are judged again.
  while not plans.is_empty() {
    forecast = Forecast.of(plans, survey, policy.max_depth, edit known)
    losers = forecast.losers(plans, survey, policy.min_saving)
    if losers.is_empty() {
      end = split_and_make_room(plans, forecast.steps(survey), start, policy.max_depth)
      return if start.bytes_in_use() - end.bytes_in_use() >= policy.min_saving { end } else { none }
    }

    // Even one holder may save its copy, if a join gives its sites a layer that's in use.
    for edit plan in plans { plan.holders.retain(id => not losers.has(id)) }
    plans.retain(plan => plan.split_holders().size * plan.bytes >= policy.min_saving)
  }

  none
}

// A workspace in outline. Sites with just the same layers are treated alike, as one stack.
pub type Survey {
  stacks: List<List<Outline>> = [],
  sites: List<List<Text>> = [],                   // Those that have each stack.
  stacks_with: Map<LayerId, List<Size>> = Map(),  // Those that have each layer.
  demands: Demands = Map(),
  name_counts: Map<LayerId, Int>,  // How many sites and restore points have each layer.
}

pub fn Survey.of(workspace: Workspace, edit known: Outlines) -> Survey {
  var survey = Survey { name_counts: workspace.users() }
  for id in workspace.lasting_layers() {
    survey.demands[known.of(id, workspace.layers[id])] = Demand { is_lasting: true }
  }

  sites = workspace.stacks.keys().filter(is_site)
  for ids, alike in sites.group_by(site => copy workspace.stacks[site]) {
    for id in Set.of(ids) {
      survey.stacks_with.get_or_insert(id, []).push(survey.stacks.size)
    }

    layers = ids.map(id => known.of(id, workspace.layers[id]))
    drafts.trade(edit survey.demands, [], layers)
    survey.stacks.push(layers)
    survey.sites.push(alike)
  }

  survey
}

// Room is free to make in a site that has two layers to itself.
pub fn Survey.sites_without_free_room(self) -> Set<Text> {
  var sites = Set<Text>()
  for stack, layers in @stacks {
    if layers.count(layer => @demands[layer] == Demand { stack_count: 1 }) < 2 {
      sites.extend(@sites[stack])
    }
  }

  sites
}

fn Survey.stacks_of(self, id: LayerId) -> [Size] { @stacks_with.get(id) else [] }

data Split { whole: Outline, remainder: Outline, shared: Outline }

// What carrying out some plans would do.
data Forecast {
  splits: Map<LayerId, Split> = Map(),
  stacks: Set<Size> = Set(),  // Those of the survey that would change.
  drafts: List<Draft> = [],   // One for each of those.
  demands: Demands,
}

fn Forecast.of(plans: [Plan], survey: Survey, max_depth: Depth, edit known: Outlines) -> Forecast {
  var forecast = Forecast { demands: survey.demands }
  for plan in plans {
    shared = known.of(plan.id, plan.shared)
    for id in plan.split_holders() {
      whole = known.by_id[id]
      forecast.split(id, Split { whole, remainder: whole.minus(shared), shared }, survey)
    }
  }

  drafts.make_room(edit forecast.drafts, max_depth, edit forecast.demands, edit known)
  forecast
}

fn Forecast.split(edit self, id: LayerId, split: Split, survey: Survey) {
  @splits[id] = split
  pieces = [split.remainder, split.shared]
  if replace(edit @demands[split.whole].is_lasting, false) {
    for piece in pieces { @demands.get_or_insert(piece, Demand {}).is_lasting = true }
  }

  for stack in survey.stacks_of(id) {
    if not @stacks.has(stack) {
      @stacks.add(stack)
      @drafts.push(Draft { layers: survey.stacks[stack], shared: split.shared })
    }

    edit layers = @drafts[@position(stack)].layers
    for at in reverse 0..layers.size {
      if layers[at] != split.whole { continue }
      layers[at] = split.remainder
      layers.insert(at + 1, split.shared)
      drafts.trade(edit @demands, [split.whole], pieces)
    }
  }
}

fn Forecast.position(self, stack: Size) -> Size {
  @stacks.position(stack) else panic("each stack of a split layer has a draft")
}

// Returns 1 for a layer that would go out of use, -1 for one that would come into it, or else 0.
fn Forecast.sign(self, layer: Outline, survey: Survey) -> Int {
  Int(is_in_use(survey.demands, layer)) - Int(is_in_use(@demands, layer))
}

// The layers that would come or go, of those that these holders' users had or would have.
fn Forecast.caused_by(self, holders: [LayerId], survey: Survey) -> Set<Outline> {
  var caused = Set<Outline>()
  for id in holders {
    split = @splits[id]
    var layers: List<Outline> = [split.whole, split.remainder, split.shared]
    for stack in survey.stacks_of(id) {
      layers.extend(survey.stacks[stack])
      layers.extend(@drafts[@position(stack)].layers)
    }

    caused.extend(layers.filter(layer => @sign(layer, survey) != 0))
  }

  caused
}

// Returns what each party saves. A layer that several of them caused to come or go is divided among
// those.
fn Forecast.savings(self, caused: [Set<Outline>], survey: Survey) -> List<Int> {
  var counts = Map<Outline, Int>()
  for layers in caused {
    for layer in layers { counts.increment(layer) }
  }

  caused.map(
    layers => layers.keys().sum(layer => @sign(layer, survey) * layer.bytes / counts[layer])
  )
}

// Making room may give up the shared layer for copies again, and free only hidden files.
fn Forecast.copies_removed(self, holders: [LayerId], survey: Survey) -> Int {
  var copies = Set<Outline>()
  for id in holders {
    split = @splits[id]
    copies.extend([split.whole, split.shared].filter(layer => is_in_use(@demands, layer)))
    copies.extend(survey.stacks_of(id).map(stack => @drafts[@position(stack)].shared))
  }

  wholes = Set.of(holders.map(id => @splits[id].whole))
  holders.size - copies.count(layer => wholes.has(layer) or not is_in_use(survey.demands, layer))
}

// Returns the holders that cost more than they save or, if there are none, those of the plans that
// fall short.
fn Forecast.losers(self, plans: [Plan], survey: Survey, min_saving: Int) -> Set<LayerId> {
  // The shared layer is needed however many holders there are, so none of them is charged for it.
  shared = Set.of(@splits.map((_, split) => split.shared))
  holders = @splits.keys()
  var losers = Set<LayerId>()
  caused = holders.map(id => @caused_by([id], survey).difference(shared))
  for at, saved in @savings(caused, survey) {
    if saved < 0 { losers.add(holders[at]) }
  }

  if losers.is_empty() {
    parties = plans.map(plan => plan.split_holders())
    for at, saved in @savings(parties.map(party => @caused_by(party, survey)), survey) {
      if min(saved, @copies_removed(parties[at], survey) * plans[at].bytes) < min_saving {
        losers.extend(parties[at])
      }
    }
  }

  // A site's own layer may only be bearing the cost of one that many use, so those go first.
  most = losers.map(id => survey.name_counts[id]).max() else return losers
  losers.filter(id => 2 * survey.name_counts[id] > most)
}

// The steps that each site takes, in waves, each with the depth that the site should have by then.
type Steps = List<List<(Text, Size, Step)>>

fn Forecast.steps(self, survey: Survey) -> Steps {
  var waves = Steps()
  for number, draft in @drafts {
    if draft.steps.size > waves.size { waves.grow_to(draft.steps.size, []) }
    for wave, (depth, step) in draft.steps {
      for site in survey.sites[@stacks.key_at(number)] {
        waves[wave].push((copy site, depth, copy step))
      }
    }
  }

  waves
}

fn split_and_make_room(
  plans: [Plan],
  steps: Steps,
  start: Workspace,
  max_depth: Depth,
) -> Workspace {
  claim look_the_same(start, result) and records_moves(start, result)
  claim sharing.keeps_within(max_depth, start, result)

  sites = start.stacks.filter((name, ids) => is_site(name) and ids.size <= max_depth).keys()
  var workspace = copy start
  workspace.share(splits_for(plans))
  spec split = workspace
  bring_within_limit(edit workspace, sites, steps, max_depth)
  proof workspaces.moves_add_up(start, split, workspace)
  workspace
}

// Brings each of these sites down to `max_depth` layers.
fn bring_within_limit(edit workspace: Workspace, sites: [Text], steps: Steps, max_depth: Depth) {
  claim look_the_same(old workspace, workspace) and records_moves(old workspace, workspace)
  claim every site in sites { workspace.stacks[site].size <= max_depth }

  for wave in steps {
    spec before = workspace
    take_steps(edit workspace, wave)
    proof workspaces.moves_add_up(old workspace, before, workspace)
  }

  // A site whose layers cancelled out has left the rest of its steps, and may still be too deep.
  loop {
    deep = sites.filter(site => workspace.stacks[site].size > max_depth)
    if deep.is_empty() { return }
    squashing.squash_sites(edit workspace, deep, max_depth)
  }
}

fn take_steps(edit workspace: Workspace, steps: [(Text, Size, Step)]) {
  claim look_the_same(old workspace, workspace) and records_moves(old workspace, workspace)

  // The sites that join each pair, by their layers up to it.
  var joining = Map<List<LayerId>, List<Text>>()
  for (site, depth, step) in steps {
    invariant look_the_same(old workspace, workspace) and records_moves(old workspace, workspace)

    ids = copy workspace.stacks[site]
    if ids.size != depth { continue }
    spec before = workspace
    match step {
      :join(at) => joining.get_or_insert(ids[..at + 2], []).push(site)
      // allow(slow-guard): a stack has only a few layers
      :keep_only(kept) => workspace.rebase(site, kept.map(at => ids[at]))
    }

    proof workspaces.moves_add_up(old workspace, before, workspace)
  }

  for ids, alike in joining {
    // allow(slow-guard): a stack has only a few layers
    workspace.squash_all(alike, ids[..ids.size - 2], ids[ids.size - 2..])
  }
}
