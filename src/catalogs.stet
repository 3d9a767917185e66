// Which layers each site and each restore point is made of.
import bytes { Bytes }
import ./layers { Digest }

pub type LayerId = Digest  // The digest of the layer's index, so equal layers have the same id.

// A site's name, such as "shop", or a restore point's, such as "shop@monday".
pub type Name = Text where is_site(it) or is_point(it), "must be SITE or SITE@POINT, with no spaces"
pub type Site = Text where is_site(it), "must be a site's name, with no spaces or @"
pub type Point = Text where is_point(it), "must be SITE@POINT, with no spaces"

pub fn is_site(name: Str) -> Bool {
  not name.is_empty() and name.bytes.all(byte => byte > ' ' and byte != '@' and byte != 0x7f)
}

fn is_point(name: Str) -> Bool {
  name.cut('@') is (site, some(label)) and is_site(site) and is_site(label)
}

pub fn site_of(name: Str) -> Str {
  claim not result.has('@')
  claim result == name or name.starts_with("{result}@")

  name.cut('@').0
}

// Each stack has its bottom layer first.
pub type Stacks = Map<Text, List<LayerId>>

pub type Catalog { pub readonly stacks: Stacks = Map() }
  // A restore point stays as it was saved, until it's dropped.
  claim every method except [drop] {
    every name, stack in old @stacks {
      if name.has('@') { @stacks.get(name) == stack }
    }
  }

pub Catalog is Bytes { is_saved = true }

pub fn Catalog.of(take stacks: Stacks) -> Catalog { Catalog { stacks } }

pub type NameError = unknown(Text) | taken(Text) | has_points(Text)

pub fn Catalog.stack(self, name: Str) -> [LayerId] {
  @stacks.get(name) else fail NameError.unknown(name)
}

pub spec fn is_in_use(catalog: Catalog, id: LayerId) -> Bool {
  any _, stack in catalog.stacks { stack.has(id) }
}

pub fn Catalog.layers_in_use(self) -> Set<LayerId> {
  claim every id: LayerId { result.has(id) == is_in_use(self, id) }

  var ids = Set<LayerId>()
  for _, stack in @stacks { ids.extend(stack) }
  ids
}

// Returns the sites and restore points that use a layer.
pub fn Catalog.users(self, id: LayerId) -> List<Text> {
  @stacks.filter_map((name, stack) => if stack.has(id) { copy name } else { none }).sorted()
}

pub fn Catalog.stacks_except(self, names: Set<Text>) -> Stacks {
  claim every name: Str {
    result.get(name) == if names.has(name) { none } else { @stacks.get(name) }
  }

  @stacks.filter((name, _) => not names.has(name))
}

// Whether `name` now has `stack`, and every other site and restore point is as it was.
pub spec fn only_sets(was: Catalog, now: Catalog, name: Str, stack: List<LayerId>?) -> Bool {
  every other: Str {
    now.stacks.get(other) == if other == name { stack } else { was.stacks.get(other) }
  }
}

// Starts a site that's empty, or that has what `template` has now.
pub fn Catalog.create(edit self, site: Site, template: Name?) {
  claim fails
    == ((old @stacks).has(site)
      or (any name, _ in old @stacks { site_of(name) == site })
      or (template is some(name) and not (old @stacks).has(name)))
  claim if succeeds {
    only_sets(old self, self, site, if template is some(name) { (old @stacks)[name] } else { [] })
  }

  if @stacks.has(site) { fail NameError.taken(site) }

  // Otherwise a new customer would inherit the restore points of one who had left.
  if @stacks.any((name, _) => site_of(name) == site) { fail NameError.has_points(site) }
  @stacks[site] = if template is some(name) { copy @stack(name) } else { [] }
}

pub fn Catalog.push(edit self, site: Site, layer: LayerId) {
  claim succeeds == (old @stacks).has(site)
  claim if succeeds {
    only_sets(old self, self, site, (old @stacks)[site] + [layer])
  }

  edit stack = @stacks.get(site) else fail NameError.unknown(site)
  stack.push(layer)
}

pub fn Catalog.save_point(edit self, point: Point) {
  claim succeeds == ((old @stacks).has(site_of(point)) and not (old @stacks).has(point))
  claim if succeeds {
    only_sets(old self, self, point, (old @stacks)[site_of(point)])
  }

  if @stacks.has(point) { fail NameError.taken(point) }
  @stacks[point] = copy @stack(site_of(point))
}

// This also brings back a site that was dropped.
pub fn Catalog.restore(edit self, point: Point) {
  claim succeeds == (old @stacks).has(point)
  claim if succeeds {
    only_sets(old self, self, site_of(point), (old @stacks)[point])
  }

  @stacks[site_of(point)] = copy @stack(point)
}

pub fn Catalog.drop(edit self, name: Name) {
  claim succeeds == (old @stacks).has(name)
  claim if succeeds { only_sets(old self, self, name, none) }

  if @stacks.swap_remove(name) is none { fail NameError.unknown(name) }
}
