// Paths inside a site, such as "blog/2027/index.html". Names are joined by single slashes, with
// none at either end, and the site's top folder is "".

// Returns the path that a person means by `text`, which may have spare slashes. A path can't have
// "." or ".." in it, so each file has one spelling.
pub fn parse(text: Str) -> Text? {
  // Only slashes lead to the top folder, so no other path can delete a whole site.
  claim (result == "") == every name in text.split('/') { name.is_empty() }

  names = text.split('/').filter(name => not name.is_empty())
  if names.any(name => name == "." or name == "..") { return none }
  names.join("/")
}

// Whether `path` is somewhere beneath `folder`, which isn't the top folder.
pub spec fn is_beneath(path: Str, folder: Str) -> Bool {
  opaque
  folder.size < path.size and path[folder.size] == '/' and path.bytes[..folder.size] == folder.bytes
}

pub proof fn beneath_is_transitive() {
  claim every path: Str, inner: Str, outer: Str {
    if is_beneath(path, inner) and is_beneath(inner, outer) { is_beneath(path, outer) }
  }
}

pub proof fn folders_are_nested(path: Str, one: Str, other: Str) {
  claim if is_beneath(path, one) and is_beneath(path, other) {
    one == other or is_beneath(one, other) or is_beneath(other, one)
  }
}

// Returns the folders that lead to `path`, without the top one.
pub fn ancestors(path: Str) -> List<Str> {
  claim every folder: Str { result.has(folder) == is_beneath(path, folder) }

  var folders = List<Str>()
  for at, byte in path.bytes {
    if byte == '/' { folders.push(path[..at]) }
  }

  folders
}

pub fn is_beneath_any(path: Str, folders: Set<Text>) -> Bool {
  claim result == any folder in folders { is_beneath(path, folder) }

  ancestors(path).any(folder => folders.has(folder))
}

// Returns the folders that lead to any of `paths`, without the top one.
pub fn folders_of(paths: Set<Text>) -> Set<Text> {
  claim every folder: Str {
    result.has(folder) == any path in paths { is_beneath(path, folder) }
  }

  var folders = Set<Text>()
  for path in paths {
    invariant every folder: Str {
      folders.has(folder) == any done in paths { not _rest.has(done) and is_beneath(done, folder) }
    }

    spec before = folders
    above = ancestors(path)
    for at, folder in above {
      invariant every other: Str {
        folders.has(other) == (before.has(other) or above[..at].has(other))
      }

      folders.add(folder)
    }
  }

  folders
}

// Whether `path` is a child of `folder`, or with `at_any_depth`, anywhere beneath it.
pub fn is_in(path: Str, folder: Str, at_any_depth: Bool) -> Bool {
  claim result
    == ((folder.is_empty() or is_beneath(path, folder))
      and (at_any_depth
        or not any inner: Str { is_beneath(path, inner) and inner.size > folder.size }))

  folders = ancestors(path)
  (folder.is_empty() or folders.has(folder))
    and (at_any_depth or folders.all(above => above.size <= folder.size))
}

expect parse("/blog//2027/") == "blog/2027" and parse("/") == ""
expect parse("a/../b") is none and parse("./a") is none and parse("..a/.b") == "..a/.b"
expect ancestors("a/bc/d") == ["a", "a/bc"] and ancestors("a").is_empty()
