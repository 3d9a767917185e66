// The rules of a rollout, just as the owner worded them, on full copies of what three sites show.

// Returns what the site shows once it has taken all that doesn't conflict, and the conflicts in
// order. `folder` is what the trees have for a folder.
pub fn merged<T: Equal + Copy + Owned>(
  base: Map<Text, T>,
  release: Map<Text, T>,
  take site: Map<Text, T>,
  folder: T,
) -> (Map<Text, T>, List<Text>) {
  paths = Set.of(base.keys() + release.keys() + site.keys()).keys()
  var waiting = paths.filter(path => not path.has('/')), conflicts = List<Text>()
  while waiting.pop() is some(path) {
    (was, now, own) = (part_at(base, path), part_at(release, path), part_at(site, path))
    if now == was or now == own { continue }
    if own == was {
      site.retain((other, _) => not own.has(other))
      for other, node in now { site[other] = node }
    } else if now.get(path) == some(folder) and own.get(path) == some(folder) {
      waiting.extend(
        paths.filter(other => other.cut_last('/') is (parent, some(_)) and parent == path)
      )
    } else {
      conflicts.push(path)
    }
  }

  (site, conflicts.sorted())
}

fn part_at<T: Copy + Owned>(tree: Map<Text, T>, top: Str) -> Map<Text, T> {
  tree.filter((path, _) => path == top or path.starts_with("{top}/"))
}
