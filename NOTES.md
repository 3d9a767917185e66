# Notes

## Open questions
None.

## Rules that must always hold
1. Maintenance never changes the listings or the files of any site or restore point, or what it
   follows. So it never brings back anything that I deleted.
2. A folder that I delete and create again shows only what I put in it again.
3. A layer is removed only when no site or restore point uses it, and a release stays for as long as
   any follows it.
4. A restore point stays as I saved it. No seal or rollout changes one.
5. A change happens whole or not at all, whatever crashes and whoever else is using the store, and
   once I'm told that it's done it stays done. That goes for a rename of a site and all its points.
6. If the disk damages a file I'm told so, and I'm never given the wrong bytes.
7. Maintenance takes no readable file from any site or restore point. Short of that, damage to one
   site never keeps a sound site from being squashed, or unused layers from being removed.
8. Sealing my changes does just what I asked, to my site alone. It never reads its upload from the
   store that it's writing to, and if it succeeds it hasn't lost a file that was in my upload all
   along, within the limit that README.md gives.
9. A seal never stores a file that the site already has at that path, and adds no layer when the site
   would look the same.
10. In a rollout my site takes every change that doesn't conflict and follows the new release, or
    stays exactly as it was. A file that I added, edited or deleted, compared with the release that I
    follow, stays as I had it.
11. Sites that follow a release go on sharing its files, however many releases and changes of their
    own they've taken. The depth limit comes first, and "Where copies remain" has the other cases.
12. A site at the depth limit shares identical additions too, if that saves enough after the copies
    that making room costs. Making room never takes a site past the limit.
13. `share` never increases the bytes of files in use, and saves just what it says.
14. After a rename, my site and each of its restore points show just what they did under the old
    name, and whatever followed one of them follows it under its new name. A site that's later given
    the old name inherits nothing, not even followers.
15. Reading my site never waits for somebody else's seal, rollout, squash or share.

## Other rules that a user would notice

### Stores and names
- `init` does nothing to a store, even if its catalog is damaged, and refuses any other folder that
  isn't empty.
- A path that's too long, or goes round a loop of links, is refused as a mistyped one is. `init` exits
  with 3 for such a path, or for one that names a file.
- A version from before `follow` takes a catalog that this one has saved for a damaged one.
- Names are case-sensitive, and have no spaces, ASCII control characters or `@` of their own.
- A restore point outlives its site, so that a site dropped by mistake can be brought back. Its
  layers take up space until the point is dropped too.
- Restoring a point discards the site's later changes, unless another point has them.
- To rename a dropped site, restore it first. If both names in a `rename` are at fault, the refusal
  gives SITE.
- `sites` shows what a restore point follows too, and a refused `drop` names the first follower that
  `sites` lists. A template can be dropped, and its releases can still be followed and rolled out.

### Seals and reads
- A site holds regular files and folders, so an upload with a symbolic link or a device is refused.
- An upload is refused if a name in it begins with `.partial-tree-of-`, in either case, since
  `export` can't write that. A site that has one from before can be exported once it's deleted.
- A site with a path of more than 256 names, from before that limit, can be read, maintained and
  deleted from.
- A path in a site may have spare slashes, but not `.` or `..`. `ls` prints a control character or
  an invalid byte in a name as U+FFFD, and `export` keeps the name as it was.
- An empty `--delete` is a wrong command line. For `ls` and `cat`, an empty path is the top folder.
- The entries that a seal counts are its new files and folders, its deletions, and the folders that
  lead to them. What a replaced folder loses is counted only if that folder keeps a file.
- No seal or rollout is refused because a site has too many layers. They stay until the next `squash`.
- A read of a damaged file fails even if there's a good copy at another path, and damage to another
  copy's bytes doesn't affect it.

### Rollouts
- A site that's named twice in a rollout is updated once. A restore point in place of a site, or a
  site in place of a release, is a wrong command line.
- A rollout adds a release's new file to a folder that I deleted and created again, since only what a
  site shows counts. What I deleted from the release that I follow stays deleted, unless one release
  that I take drops it and a later rollout adds it anew.
- To update a site, a rollout needs the index of each layer of the site and of both releases, and a
  good copy, in any site, of each file that the site takes. It reports no other damage, except that
  if the site's new layer is already in use, that's checked and mended as by maintenance. It then says
  so and exits with 3, even if it leaves nobody out.
- A dry run mends nothing. It reports such a layer if it's missing or its index is bad, and counts
  the site as updated. If the layer is unreadable, it leaves the site out.
- A rollout that can't write a new layer or the catalog, as on a full disk, changes no site and says
  only that.
- Sites that take different parts of a release each get a copy of their part, until `share`.

### Maintenance
- Restore points aren't squashed, so the layers that they use stay. Sharing does split their layers,
  and may take them past the depth limit, though never a site.
- `share` may add layers to a follower that it puts back on its release's, up to the limit, or squash
  it down to that. What that frees counts as saved by sharing, and no site as squashed.
- Making room first gathers a site's own layers into one, which is free. If that isn't enough it joins
  two more, such as the template's smallest, into a copy that sites with those layers share. It may
  reorder a site's layers, or join a shared layer with one of the template's, and no site counts as
  squashed.
- Room is tried for the additions in sites' own layers before those in layers that several use. Hidden
  files that it frees count as saved by sharing, but room is never made for those alone.
- Each of `maintain`'s three steps is saved by itself, and reports the damage that it met. A step
  that fails on a full disk changes no site, and says only that.

### Where copies remain
- The depth limit comes first. With `--max-depth 1`, each site that differs from its release has a
  full copy, and there's no room to make, until `maintain` runs with a higher limit. Sites with more
  plugins than they have layers for keep some as their own, or share a copy of each combination.
- `share` splits no layer of a site that's past the limit. `maintain` squashes that site first.
- If a release is too deep to fit beneath a site's own layers, some of its layers are squashed into a
  copy that its followers share. There may be a few such copies, for sites with more or fewer layers
  of their own. `share` doesn't move sites off a copy that most of a release's followers use.
- A layer that a site has given up stays until each restore point or release that uses it is dropped.
- `--min-saving` is counted over all the sites that would move, after any copies that making room
  costs. A site stays as it is if moving or making room would cost it more than it saves, as when that
  would copy large files of its own out of a restore point's layer. The others still share.
- Making room for a shared layer may copy some of a release, to save more than that.
- Copies stay if a layer that's needed to remove them is damaged, and there's no good copy to mend it.
- A site that follows nothing shares its files only as identical additions. A file that a follower has
  kept, and that its release no longer has, counts as the site's own.
- Sharing is greedy. It tries the way of making room that looks cheapest, so it can miss a saving,
  mostly one that's about as small as the copies that it would cost. It judges that without building
  the layers, and may overrate a copy of one whose files are mostly hidden.
- The largest plans to make room are tried first. After 32 tries in a row that don't pay for sites'
  own layers, and 32 for any, room is made only where that's free. That takes sites with far more in
  common than they have room for.

### Damage in maintenance
- `squash` and `share` leave out all who use a layer that's missing or whose index is bad. Damage to
  a file's bytes leaves out only those whose new layers need that file, if it has no good copy.
- Maintenance fills a new layer from any good copy of each file, in any site. So a damaged copy
  doesn't stop that while there's a good one, and the new layer mends it. The step says nothing of
  the copy that it passed over, and exits with 0.
- Maintenance checks a layer in use when a site would read a file from it for the first time, as when
  a squash leaves out a file because a lower layer has it too. If that layer is bad, it's written
  again from good copies, and the step says so and exits with 3. If it can't be, the site is left out,
  even if it's sound: rule 7 puts readable files first.
- A layer that a left-out site or restore point uses isn't split, since that would free nothing.
- If damage keeps a site from its new layers, it's tried again without making room, if it has a
  damaged layer itself, and a follower is tried as if it followed nothing. The step names the layer and
  exits with 3. It names the site as left out only if that ends with just the layers that it had, which
  may happen to a sound site in `share`.
- A step that meets damage may have written layers that it then doesn't use. `gc` removes them.
