# Notes

## Open questions
None.

## Rules that must always hold
1. Squashing or sharing never changes the listings or the files of any site or restore point.
2. A folder that I delete and create again shows only what I put in it again.
3. A layer is removed only when no site or restore point uses it.
4. Sealing my changes does just what I asked, to my site alone. A restore point stays as I saved it.
5. A change happens whole or not at all, whatever crashes and whoever else is using the store, and
   once I'm told that it's done it stays done.
6. If the disk damages a file I'm told so, and I'm never given the wrong bytes.
7. A seal never stores a file that the site already has at that path, and adds no layer when the site
   would look the same.
8. A seal never reads its upload from the store that it's writing to.
9. Damage to one site never keeps a sound site from being squashed, or unused layers from being
   removed.
10. Maintenance takes no readable file from any site or restore point.
11. A rollout never undoes my change: a file that I added, edited or deleted, compared with the
    release that I follow, stays as I had it.
12. In a rollout my site takes every change that doesn't conflict and follows the new release, or
    stays exactly as it was. No restore point changes.
13. A release stays for as long as any site or restore point follows it. If its template is
    renamed, they all follow that same release under its new name.
14. Maintenance never changes what a site or restore point follows, and never brings back anything
    that I deleted.
15. Sites that follow a release go on sharing its files, however many releases and changes of their
    own they've taken. The depth limit comes first, and README.md says when else copies remain.
16. A site at the depth limit shares identical additions too, if that saves enough after the copies
    that making room costs. Making room never takes a site past the limit.
17. `share` never increases the bytes of files in use, and saves just what it says.
18. After a rename, my site and each of its restore points show just what they did under the old
    name. A site that's later given the old name inherits nothing, not even followers.
19. A rename moves the site and all of its restore points, or none of them.
20. A seal that succeeds hasn't lost a file that was in my upload all along, within the limit that
    README.md gives.
21. Reading my site never waits for somebody else's seal, rollout, squash or share.

## Other rules that a user would notice
- A site is too deep with more than 8 layers, and a shared layer has to save 1 MiB. Both are options
  of the maintenance commands.
- A restore point outlives its site, so that a site dropped by mistake can be brought back. Its
  layers take up space until the point is dropped too.
- Two additions are identical if they have the same bytes at the same path. The same bytes at two
  different paths are stored twice.
- A site holds regular files and folders. Modes, owners and times aren't kept, and an upload with a
  symbolic link or a device in it is refused.
- An upload is refused if a name in it begins with `.partial-tree-of-`, in either case, since
  `export` can't write that. A site that has one from before can be exported once it's deleted.
- An upload is refused if a path in it has more than 256 names, counted from FOLDER. A site that's
  deeper from before can still be read, maintained and deleted from.
- An upload is refused if its folder is the store, has it beneath or lies inside it, however either
  path is spelled. A folder beside the store is fine, even if it's another store.
- Names are case-sensitive, and have no spaces, ASCII control characters or `@` of their own.
- A path in a site may have spare slashes, but not `.` or `..`. `ls` prints a control character or
  an invalid byte in a name as U+FFFD, and `export` keeps the name as it was.
- An empty `--delete` is a wrong command line, and only slashes delete the whole site. For `ls` and
  `cat`, an empty path is the top folder.
- A seal is refused if a path to delete isn't there, or if it would turn a file into a folder or a
  folder into a file without deleting it.
- A file is read from the topmost layer that has its path. If those bytes are damaged I'm told so,
  even if there's a good copy at another path. Damage to another copy's bytes doesn't affect the read.
- By rule 7, a redeploy doesn't mend a damaged file. To replace one with the same bytes, delete it in
  one seal and add it in the next.
- The entries that a seal counts are its new files and folders, its deletions, and the folders that
  lead to them. What a replaced folder loses is counted only if that folder keeps a file.
- A restore point can't be overwritten. Restoring one discards the site's later changes, unless
  another point has them.
- A dropped site's name can't be given to another site, by `create` or `rename`, while it has restore
  points. To rename a dropped site, restore it first.
- If both names in a `rename` are at fault, the refusal gives SITE.
- A seal is never refused because the site has too many layers. It keeps them until the next `squash`.
- Restore points aren't squashed, so the layers that they use stay. Sharing does split their layers,
  and may take them past the depth limit, though never a site.
- `squash` and `share` leave out all who use a layer that's missing or whose index is bad. Damage to
  a file's bytes leaves out only those whose new layers need that file, if it has no good copy.
- Each of `maintain`'s three steps is saved by itself, and reports the damage that it met. A step
  that fails on a full disk changes no site, and says only that.
- Maintenance fills a new layer from any good copy of each file, in any site. So a damaged copy
  doesn't stop that while there's a good one, and the new layer mends it. The step says nothing of
  the copy that it passed over, and exits with 0.
- Maintenance checks a layer in use when a site would read a file from it for the first time, as when
  a squash leaves out a file because a lower layer has it too. If that layer is bad, it's written
  again from good copies, and the step says so and exits with 3. If it can't be, the site is left out,
  even if it's sound: rule 10 comes before rule 9.
- A layer that a left-out site or restore point uses isn't split, since that would free nothing.
- If damage keeps a follower from going back on its release's layers, it's squashed and shared as if
  it followed nothing. The step names the layer and exits with 3. It names the site as left out only
  if that ends with just the layers that it had, which may happen to a sound site in `share`.
- A step that meets damage may have written layers that it then doesn't use. `gc` removes them.
- `share` may add layers to a follower that it puts back on its release's, up to the limit, or squash
  it down to that. What that frees counts as saved by sharing, and no site as squashed.
- Making room may reorder a site's layers, and join a shared layer with one of the template's. Hidden
  files that it frees count as saved by sharing, but room is never made for those alone. It's tried for
  the additions in sites' own layers before those in layers that several use.
- If a site has a damaged layer, and damage keeps it from its new layers, it's shared without making
  room. The step names the layer and exits with 3, and names the site as left out only if that ends
  with just the layers that it had.
- `sites` shows what a restore point follows too, and a refused `drop` names the first follower that
  `sites` lists. A template can be dropped, and its releases can still be followed and rolled out.
- A site that's named twice in a rollout is updated once. A restore point in place of a site, or a
  site in place of a release, is a wrong command line.
- To update a site, a rollout needs the index of each layer of the site and of both releases, and a
  good copy, in any site, of each file that the site takes. It reports no other damage, except that
  if the site's new layer is already in use, that's checked and mended as by maintenance.
- A rollout that mends a layer says so and exits with 3, even if it leaves nobody out.
- A rollout adds a release's new file to a folder that I deleted and created again, since only what a
  site shows counts. What I deleted from the release that I follow stays deleted, unless one release
  that I take drops it and a later rollout adds it anew.
- A dry run mends nothing. It reports such a layer if it's missing or its index is bad, and counts
  the site as updated. If the layer is unreadable, it leaves the site out.
- A rollout that can't write a new layer or the catalog, as on a full disk, changes no site and says
  only that. It's never refused because a site has too many layers.
- Sites that take different parts of a release each get a copy of their part, until `share`.
- Writers take turns, and readers don't wait for them. `gc` waits for a moment when nobody is
  reading or writing, and keeps nobody out until then. So a stream of both can delay it.
- `gc` works on a full disk. Every other change, even `drop`, needs room for a copy of the catalog.
- A version from before `follow` takes a catalog that this one has saved for a damaged one.
- A store's path that names a file is refused as a missing one is, and so is any path that's too long
  or goes round a loop of links. For `init` those still exit with 3.
- `init` does nothing to a store, and refuses any other folder that isn't empty.
