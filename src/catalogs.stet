// Which layers each site and each restore point is made of, and which release it follows.
import bytes { Bytes }
import ./layers { Digest }

pub type LayerId = Digest  // The digest of the layer's index, so equal layers have the same id.

// A site's name, such as "shop", or a restore point's, such as "shop@monday".
pub type Name = Text where is_site(it) or is_point(it), "must be SITE or SITE@POINT, with no spaces"
pub type Site = Text where is_site(it), "must be a site's name, with no spaces or @"
pub type Point = Text where is_point(it), "must be SITE@POINT, with no spaces"

pub fn is_site(name: Str) -> Bool {
  not name.is_empty() and name.bytes.all(byte => byte > ' ' and byte != '@' and byte != 0x7f)
}

fn is_point(name: Str) -> Bool {
  name.cut('@') is (site, some(label)) and is_site(site) and is_site(label)
}

pub fn site_of(name: Str) -> Str {
  claim not result.has('@')
  claim result == name or name.starts_with("{result}@")

  name.cut('@').0
}

// Each stack has its bottom layer first.
pub type Stacks = Map<Text, List<LayerId>>

pub type Catalog {
  pub readonly stacks: Stacks = Map(),

  // The release that each follower is built on, which is a restore point of another site.
  pub readonly follows: Map<Text, Text> = Map(),
}
  // A release stays for as long as any site or restore point follows it.
  claim every follower, release in @follows { @stacks.has(follower) and @stacks.has(release) }

  // A restore point stays as it was saved, until it's dropped. `rename` claims as much of it under
  // the new names.
  claim every method except [drop, rename] {
    every name, stack in old @stacks {
      if name.has('@') {
        @stacks.get(name) == stack and @follows.get(name) == (old @follows).get(name)
      }
    }
  }

pub Catalog is Bytes { is_saved = true }

pub fn Catalog.of(take stacks: Stacks) -> Catalog { Catalog { stacks } }

// Returns this catalog with other layers for the names in `changed`.
pub fn Catalog.with_stacks(self, changed: Stacks) -> Catalog {
  claim identical(result.follows, @follows)
  claim every name: Str {
    result.stacks.get(name) == (changed.get(name) else @stacks.get(name))
  }

  var stacks = copy @stacks
  for name, ids in changed { stacks[name] = ids }
  Catalog { ..copy self, stacks }
}

pub type NameError =
  | unknown(Text)
  | taken(Text)
  | has_points(Text)
  | own_point(Text)
  | followed(release: Text, follower: Text)
  | not_following(site: Text, template: Text)

pub fn Catalog.stack(self, name: Str) -> [LayerId] {
  @stacks.get(name) else fail NameError.unknown(name)
}

pub spec fn is_in_use(catalog: Catalog, id: LayerId) -> Bool {
  any _, stack in catalog.stacks { stack.has(id) }
}

pub fn Catalog.layers_in_use(self) -> Set<LayerId> {
  claim every id: LayerId { result.has(id) == is_in_use(self, id) }

  layers_in(@stacks)
}

pub fn layers_in(stacks: Stacks) -> Set<LayerId> {
  var ids = Set<LayerId>()
  for _, stack in stacks { ids.extend(stack) }
  ids
}

// Returns the sites and restore points that use a layer.
pub fn Catalog.users(self, id: LayerId) -> List<Text> {
  @stacks.filter_map((name, stack) => if stack.has(id) { copy name } else { none }).sorted()
}

pub fn Catalog.stacks_except(self, names: Set<Text>) -> Stacks {
  claim every name: Str {
    result.get(name) == if names.has(name) { none } else { @stacks.get(name) }
  }

  @stacks.filter((name, _) => not names.has(name))
}

// Whether `name` now has `stack` and follows `release`, and every other site and restore point is
// as it was.
pub spec fn only_sets(
  was: Catalog,
  now: Catalog,
  name: Str,
  stack: List<LayerId>?,
  release: Text?,
) -> Bool {
  every other: Str {
    now.stacks.get(other) == if other == name { stack } else { was.stacks.get(other) }
      and now.follows.get(other) == if other == name { release } else { was.follows.get(other) }
  }
}

// Starts a site that's empty, or that has and follows what `template` does now.
pub fn Catalog.create(edit self, site: Site, template: Name?) {
  claim fails
    == ((old @stacks).has(site)
      or (any name, _ in old @stacks { site_of(name) == site })
      or (template is some(name) and not (old @stacks).has(name)))
  claim if succeeds {
    if template is some(name) {
      only_sets(old self, self, site, (old @stacks)[name], (old @follows).get(name))
    } else {
      only_sets(old self, self, site, [], none)
    }
  }

  @check_free(site)
  if template is some(name) {
    @stacks[site] = copy @stack(name)
    follow_alike(edit @follows, site, name)
  } else {
    @stacks[site] = []
  }
}

// Fails unless a site may be given this name.
fn Catalog.check_free(self, site: Site) {
  if @stacks.has(site) { fail NameError.taken(site) }

  // Otherwise a new customer would inherit the restore points of one who had left.
  if @stacks.any((name, _) => site_of(name) == site) { fail NameError.has_points(site) }
}

// Has `name` follow what `model` does, which may be nothing.
fn follow_alike(edit follows: Map<Text, Text>, name: Str, model: Str) {
  if follows.get(model) is some(release) {
    follows[name] = copy release
  } else {
    _ = follows.swap_remove(name)
  }
}

pub fn Catalog.push(edit self, site: Site, layer: LayerId) {
  claim succeeds == (old @stacks).has(site)
  claim if succeeds {
    only_sets(old self, self, site, (old @stacks)[site] + [layer], (old @follows).get(site))
  }

  edit stack = @stacks.get(site) else fail NameError.unknown(site)
  stack.push(layer)
}

pub fn Catalog.save_point(edit self, point: Point) {
  claim succeeds == ((old @stacks).has(site_of(point)) and not (old @stacks).has(point))
  claim if succeeds {
    only_sets(
      old self,
      self,
      point,
      (old @stacks)[site_of(point)],
      (old @follows).get(site_of(point)),
    )
  }

  if @stacks.has(point) { fail NameError.taken(point) }
  @stacks[point] = copy @stack(site_of(point))
  follow_alike(edit @follows, point, site_of(point))
}

// This also brings back a site that was dropped.
pub fn Catalog.restore(edit self, point: Point) {
  claim succeeds == (old @stacks).has(point)
  claim if succeeds {
    only_sets(old self, self, site_of(point), (old @stacks)[point], (old @follows).get(point))
  }

  @stacks[site_of(point)] = copy @stack(point)
  follow_alike(edit @follows, site_of(point), point)
}

pub fn Catalog.drop(edit self, name: Name) {
  claim succeeds
    == ((old @stacks).has(name) and every _, release in old @follows { release != name })
  claim if succeeds { only_sets(old self, self, name, none, none) }

  followers = @follows.filter((_, release) => release == name).keys()
  if followers.min() is some(follower) { fail NameError.followed(name, follower) }
  if @stacks.swap_remove(name) is none { fail NameError.unknown(name) }
  _ = @follows.swap_remove(name)
}

// What a site or a restore point is called once `site` has been renamed to `new`.
spec fn name_after(name: Str, site: Str, new: Str) -> Str {
  if name == site { return new }
  if name.strip_prefix("{site}@") is some(label) { "{new}@{label}" } else { name }
}

fn renamed(name: Str, site: Site, new: Site) -> Text {
  claim result == name_after(name, site, new)

  if site_of(name) != site { return name }
  if name.cut('@').1 is some(label) { "{new}@{label}" } else { new }
}

proof fn only_its_site_changes(name: Str, site: Site, new: Site) {
  about name_after(name, site, new)
  claim name_after(name, site, new).cut('@').0
    == if site_of(name) == site { new } else { site_of(name) }
  claim name_after(name, site, new).cut('@').1 == name.cut('@').1

  prove not site.has('@') and not new.has('@')
  label = name.strip_prefix("{site}@") else ""
  cut_join(site, '@', label)
  cut_join(new, '@', label)
}

// Two names never become one, as long as the new name was free.
proof fn names_stay_apart(one: Str, other: Str, site: Site, new: Site) {
  about name_after(one, site, new), name_after(other, site, new)
  claim if one != other and site_of(one) != new and site_of(other) != new {
    name_after(one, site, new) != name_after(other, site, new)
  }
}

// Renames a site and its restore points. Whoever follows one of those goes on following it.
pub fn Catalog.rename(edit self, site: Site, new: Site) {
  claim succeeds
    == ((old @stacks).has(site) and every name, _ in old @stacks { site_of(name) != new })
  claim if fails { identical(self, old self) }

  // Every site and restore point has the layers that it had, and follows the release that it did.
  claim if succeeds {
    every name, stack in old @stacks { @stacks.get(name_after(name, site, new)) == stack }
  }

  claim if succeeds {
    every name, _ in old @stacks {
      if (old @follows).get(name) is some(release) {
        @follows.get(name_after(name, site, new)) == name_after(release, site, new)
      } else {
        not @follows.has(name_after(name, site, new))
      }
    }
  }

  // There are no others, and nothing is left for a later site of the old name to inherit.
  claim if succeeds {
    every now, _ in @stacks {
      any name, _ in old @stacks { now == name_after(name, site, new) }
    }
  }

  claim if succeeds {
    every name, _ in @stacks { site_of(name) != site }
  }

  claim if succeeds {
    every _, release in @follows { site_of(release) != site }
  }

  if not @stacks.has(site) { fail NameError.unknown(site) }
  @check_free(new)

  var stacks = Stacks(), follows = Map<Text, Text>()
  for name, stack in @stacks {
    invariant every other, ids in @stacks {
      _rest.has(other) or stacks.get(name_after(other, site, new)) == ids
    }

    stacks[renamed(name, site, new)] = stack
  }

  for name, release in @follows {
    invariant every follower, followed in follows { stacks.has(follower) and stacks.has(followed) }
    invariant every other, _ in @stacks {
      if @follows.get(other) is some(followed) and not _rest.has(other) {
        follows.get(name_after(other, site, new)) == name_after(followed, site, new)
      } else {
        not follows.has(name_after(other, site, new))
      }
    }

    follows[renamed(name, site, new)] = renamed(release, site, new)
  }

  @stacks = stacks
  @follows = follows
}

pub fn Catalog.follow(edit self, site: Site, release: Point) {
  claim succeeds
    == ((old @stacks).has(site) and (old @stacks).has(release) and site_of(release) != site)
  claim if succeeds {
    only_sets(old self, self, site, (old @stacks)[site], release)
  }

  if not @stacks.has(site) { fail NameError.unknown(site) }
  if not @stacks.has(release) { fail NameError.unknown(release) }
  if site_of(release) == site { fail NameError.own_point(release) }
  @follows[site] = release
}

pub fn Catalog.unfollow(edit self, site: Site) {
  claim succeeds == (old @stacks).has(site)
  claim if succeeds { only_sets(old self, self, site, (old @stacks)[site], none) }

  if not @stacks.has(site) { fail NameError.unknown(site) }
  _ = @follows.swap_remove(site)
}

spec fn follows_template(catalog: Catalog, site: Str, release: Str) -> Bool {
  catalog.follows.get(site) is some(followed) and site_of(followed) == site_of(release)
}

pub spec fn is_due(catalog: Catalog, site: Site, release: Point, named: [Site]) -> Bool {
  follows_template(catalog, site, release)
    and catalog.follows[site] != release
    and (named.is_empty() or named.has(site))
}

// Returns the sites that follow another release of the same template. If any are `named`, it looks
// only at those.
pub fn Catalog.due_for(self, release: Point, named: [Site]) -> Set<Site> {
  claim succeeds
    == (@stacks.has(release) and every site in named { follows_template(self, site, release) })
  claim if succeeds {
    every site: Site { result.has(site) == is_due(self, site, release, named) }
  }

  if not @stacks.has(release) { fail NameError.unknown(release) }
  template = site_of(release)
  var followers = Set<Site>()
  for name, followed in @follows {
    invariant every site: Site {
      followers.has(site) == (not _rest.has(site) and follows_template(self, site, release))
    }

    if site_of(followed) == template and Site.of(name) is some(site) { followers.add(site) }
  }

  for site in named {
    if not @stacks.has(site) { fail NameError.unknown(site) }
    if not followers.has(site) { fail NameError.not_following(site, template) }
  }

  chosen = if named.is_empty() { followers } else { Set.of(named) }
  chosen.filter(site => @follows[site] != release)
}
