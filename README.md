# sitestore

sitestore keeps the files of a hosting company's sites, when thousands of them began from the same
few templates. It stores a template once for all its sites, and records each customer's changes on
top of that.

Each site is a stack of layers, and a layer never changes once it's sealed. It holds added files,
deletion markers, and folders that hide everything beneath them. Maintenance squashes the stacks
that have grown too deep, moves files that many sites have added into shared layers, and removes the
layers that nothing uses. None of that changes what any site shows.

## Getting started
Run `stet build`, which writes the program to tmp/main, and put that on your PATH as `sitestore`.
Then run this in an empty folder. It starts two sites from one template, gives each the same plugin
with its own settings, and has maintenance store that plugin once.

```sh
mkdir -p theme upload/cart
echo welcome > theme/index.html
head -c 2000000 /dev/zero > upload/cart/code

sitestore store init                      # Makes a store, in the folder "store".
sitestore store create theme
sitestore store seal theme theme          # Adds the folder's files to the site, as one layer.
sitestore store save theme@v1             # Saves a restore point, which serves as a release.

for site in blog shop; do
  sitestore store create $site --follow theme@v1    # This copies no files.
  echo $site > upload/cart/settings
  sitestore store seal $site upload
done

sitestore store maintain
sitestore store ls shop -R
sitestore store cat shop cart/settings
sitestore store export shop public        # Writes the whole site to a new folder.
```

It prints this:

```text
sealed 1 entry, 8 bytes
sealed 3 entries, 2,000,005 bytes
sealed 3 entries, 2,000,005 bytes
squashed 0 sites
saved 2,000,000 bytes by sharing
removed 2 layers, 4,000,286 bytes
- cart/
2000000 cart/code
5 cart/settings
8 index.html
shop
```

Run `maintain` regularly, such as each night. When the template changes, save a new release and roll
it out. The sites that follow the template take the release's changes, and keep their own.

```sh
echo 'welcome back' > theme/index.html
sitestore store seal theme theme
sitestore store save theme@v2
sitestore store rollout theme@v2
sitestore store cat shop index.html
```

```text
sealed 1 entry, 13 bytes
blog updated
shop updated
2 updated, 0 held back
welcome back
```

## Bringing in existing sites
Seal each site as it is, save the template that they were made from as a release, have them `follow`
it, and run `maintain`. This brings in each folder of sites/, with its template in template/:

```sh
mkdir -p template sites/ann sites/bob     # These first lines only make some sites to bring in.
head -c 2000000 /dev/zero | tee template/core sites/ann/core > sites/bob/core
for site in ann bob; do echo $site > sites/$site/config; done

sitestore hosted init
for site in $(ls sites); do
  sitestore hosted create $site
  sitestore hosted seal $site sites/$site
done

sitestore hosted create template
sitestore hosted seal template template
sitestore hosted save template@v1
for site in $(ls sites); do sitestore hosted follow $site template@v1; done
sitestore hosted maintain
```

```text
sealed 2 entries, 2,000,004 bytes
sealed 2 entries, 2,000,004 bytes
sealed 1 entry, 2,000,000 bytes
squashed 0 sites
saved 4,000,000 bytes by sharing
removed 2 layers, 4,000,244 bytes
```

Don't skip `follow`. For 1,000 sites that were uploaded whole, `maintain` alone left a store of
688 MB. Having them follow their template, and running it again, took that to 24 MB. Name the release
that each site was really made from, since the store can't check that.

## Commands
Each command begins with the store's folder. A NAME is a SITE, or a restore point, SITE@POINT. A
RELEASE is any restore point, and its site is the template.

| Command | What it does |
|-|-|
| `init` | Makes an empty store |
| `create SITE [--from NAME]` | Starts a site, empty or with NAME's layers. It follows whatever NAME does |
| `create SITE --follow RELEASE` | Starts a site with that release's layers, and follows it |
| `seal SITE [FOLDER] [--delete PATH]...` | Deletes each PATH and then adds what's in FOLDER, as one layer that holds only what changed. `--delete /` deletes everything, so with a FOLDER it makes the site match that. FOLDER can't overlap the store, or have a path of more than 256 names |
| `ls NAME [PATH] [-R]` | Lists a folder, as `SIZE PATH` for a file and `- PATH/` for a folder |
| `cat NAME PATH` | Prints a file |
| `export NAME FOLDER` | Writes the whole site to a new folder |
| `save SITE@POINT`, `restore SITE@POINT` | Saves a restore point, or puts the site back as it was then, along with what it followed |
| `drop NAME` | Forgets a site or a restore point, unless it's a release that something follows |
| `rename SITE NEW` | Calls the site NEW, and each SITE@POINT NEW@POINT, without reading or writing a layer. Whatever followed one of those follows it under its new name. NEW has to be free, as for `create`, and the old name is free at once |
| `follow SITE RELEASE`, `unfollow SITE` | Records which release a site is built on, or forgets it. No file changes |
| `rollout RELEASE [SITE]... [--keep-own] [--dry-run]` | Updates the sites that follow another release of that template, older or newer, or just the named ones |
| `sites`, `layers NAME` | Lists the names, their depths and what they follow, or one stack from the top down |
| `squash [--max-depth 8]` | Squashes each site that has more layers than that, starting with those that only it uses. A follower goes back on its release's layers, if that takes less space |
| `share [--max-depth 8] [--min-saving 1048576]` | Moves identical additions into shared layers that each save at least that many bytes, making room in sites at the limit where that pays, and puts followers back on their release's layers if that saves as much |
| `gc` | Removes the layers that no site or restore point uses. No other step frees space |
| `maintain` | Runs `squash`, `share` and `gc`, and takes their options |
| `check` | Reads every layer in use, and says which are damaged or unreadable, and who uses them |

It exits with 1 if it refuses a request or holds a site back, 2 for a wrong command line, and 3 if a
file is damaged or can't be read or written. That includes its own output, though a change is made
before that's printed. A closed pipe ends it with 141. A mistyped path is refused with 1, and named:
a store or an upload that isn't a folder, or an export's FOLDER that exists or whose parent doesn't.

Commands may run at the same time. Changes take turns. Reads don't wait for them, or hold them up,
except that they wait while `gc` does its own work, alone or in `maintain`. They go on while it waits
for its turn. `gc` needs a moment when nobody is reading, so busy readers can delay it without limit,
and it hangs in a loop that's still reading a long list from `sites` through a pipe.

## An upload that's in use
A seal lists its upload, reads the files, and lists it again. If a name has come, gone or moved in
between, it says that the upload `changed`, exits with 1 and changes nothing. Run it again. It does
the same if a file that it has to store is gone, or has other bytes, when it comes to copy that. So
a seal that succeeds has each file that was in the upload throughout, under its old or new path.

A change that's undone again is seen by the folder's change time (ctime), so a `chmod` or a `touch`
of a folder counts too. **The limit is that clock.** If names change more than once, and the
folders' times don't show it, a file that both listings miss can be lost. That takes changes within
one tick, which is a few milliseconds on most disks and 2 s on FAT, or a network disk that caches
times. If that's a risk, seal a snapshot. The upload is the folder that FOLDER named as the command
began, even if another takes its name.

## Rolling out
A rollout compares what the site shows with RELEASE and with OLD, the release that it follows. Two
are the same at a path if both have nothing, the same bytes, or folders that are the same throughout.
Each top-level path gets the first rule that fits:

1. If RELEASE is the same as OLD or as the site, it's left alone.
2. If the site is the same as OLD, it's made to match RELEASE, which may delete it.
3. If RELEASE and the site both have a folder, these rules apply to each path directly inside.
4. Otherwise it's one conflict.

A site with a conflict is held back, unchanged. With `--keep-own` it stays as it is at and beneath
each conflict, and takes the rest. An updated site follows RELEASE and gains one layer at most, which
it shares with the sites that take the same changes. All the updates are saved as one change.

```
blog updated
shop conflict css/main.css
shop held back
1 updated, 1 held back
```

A site that needs a missing, unreadable or damaged layer is left out, and isn't listed or counted.
It's named on standard error with the layer, and the exit code is 3. `--dry-run` reports the same and
writes nothing, but it doesn't see damage to a file's bytes.

## Maintenance
`squash` brings each site down to `--max-depth` layers. It joins a site's own layers first, so that
its template stays shared.

`share` stores a file once if several layers add it with the same path and bytes, as when sites
install the same plugin. That takes a layer, so in a site at the depth limit it makes room by joining
others. What it reports is the saving after any copies that those cost.

Both put a follower back on the layers of its release, with its own changes on top, where that saves
space. So sites go on sharing their template's files, however many releases they've taken.

Some copies remain, mostly because the depth limit comes first, a restore point still uses them, or
removing them would save less than `--min-saving`. NOTES.md lists all the cases.

If `squash` or `share` meets a layer that's missing, unreadable or damaged, it leaves out the sites
and restore points that it can't safely rearrange, and does and saves the rest. It names those layers
and who was left out on standard error, and exits with 3. `maintain` goes on to its later steps after
that, and after a step that fails on a full disk, and then exits with 3. A damaged catalog stops
everything.

## Known limits
- The catalog, which is the file that lists each site's layers, has no second copy. If it's damaged,
  no site can be read and no command can recover it.
- Every change but `gc` needs room on the disk for a copy of the catalog, so even `drop` fails on a
  full one.
- One damaged byte stops a site's whole export, which names the layer and not the file. A redeploy
  doesn't mend it, since the seal sees no change. Delete the file in one seal, and add it in the next.
- Modes, owners and times aren't kept, so a private file or a script is exported as an ordinary file.
  With the usual umask, any local user can read the layers.
- A deleted file's bytes stay in the store until a squash has dropped them and `gc` has run.
- `follow` takes any release on trust. With the wrong one, a rollout mistakes the differences for the
  customer's own changes.
- Rolling a release back and forward again can undo a customer's change, with no conflict. A file
  that they deleted from v2, and that v1 lacks, is back after rollouts of v1 and v2.
- `--keep-own` can keep a whole folder that the release removed, if the site has one file of its own
  there. It can also swell the store until the next `maintain`.
- Nightly restore points, and sites that follow nothing, can take several times their distinct bytes
  or more.
- `maintain` on 1,000 whole sites takes about a minute at `--max-depth 2`, and 2,000 need 1.9 GB of
  memory at the default.

## What's proved
The program is written in Stet, whose compiler proves claims about code for every input. In short,
it's proved that squashing and sharing never change what a site shows, that a folder which is
deleted and created again doesn't show its old children, and that `gc` removes only unused layers.
The bytes on disk, surviving a crash, the command line and how much space is saved are only tested.

The proofs are about layer indexes in memory, where a file is its size and SHA-256 digest, and about
the order of the calls that reach the disk. They don't rule out a panic, or a command that's slow or
never ends. That each command saves the catalog that these rules give, and saves nothing if it's
refused, is only tested.

**Reading**
- A lookup or a listing gives just what the topmost layer that has or hides each path says, and a
  file's bytes are read from that layer.
- Once a folder is gone, all that shows beneath it later comes from the layers added since.

**Sealing**
- A seal adds and deletes what was asked, `--delete /` included, and leaves the rest alone. Reading
  the upload is only tested.
- A seal is refused for a conflict just when a path to delete isn't there, or a file and a folder
  would replace each other without a deletion. Its other refusals, as of a link, are only tested.
- Its layer has no file that the site showed already with the same path and bytes, and no layer is
  added if the site would look the same.
- An upload that's accepted has no path of more than 256 names.
- The layer is written before the site gets it, and no other site or restore point changes.
- A path means the whole site only if it's empty or all slashes. That an empty `--delete` is refused
  is only tested.

**Names**
- A new site has just the layers that it was created from, or none. A restore point gets its site's
  layers, and a restored site gets its point's. The release that's followed is copied along with
  them. That `create --follow` then follows its RELEASE is only tested.
- `create`, `save`, `restore` and `drop` each change one name and no other, and never alter a restore
  point except to drop it. `follow` and `unfollow` change just what that site follows.
- Those six are refused only if a name is missing or taken, a new site's name still has restore
  points, a site would follow its own point, or a release to drop is followed.
- Whatever a site or a restore point follows is still in the catalog.
- A rename changes the names of the site and of all its restore points, and no others. Every site
  and restore point keeps its layers, and follows the release that it did, whatever that's now
  called. No name is added, and nothing is left under the old name or following it.
- A rename is refused just if the site is missing, or the new name belongs to a site or still has
  restore points. The compiler checks that a rename opens no layer's file.

**Rolling out**
- The layer and the conflicts that are worked out for a site are just those of the four rules above.
- That layer leaves whatever the customer added, edited or deleted, compared with OLD, as they had
  it. It gives the site all that the release changed, except at or beneath a conflict.
- It has no file that the site showed already, and isn't added if the site would look the same.
- Each site that the rollout is for is updated, held back or left out. Which are left out, for
  damage, is only tested. Any other is held back just if it has a conflict and there's no
  `--keep-own`.
- An updated site gains its layer, which was just written or checked for damage, and follows the
  release. Every other site and restore point keeps its layers and what it follows.
- A dry run writes no layer and no catalog.

**Maintenance**
- A squash or a share leaves every site and restore point showing the same thing at every path, and
  following the same release. So nothing that was deleted comes back, even in a follower that's put
  on its release's layers. Those that it reports as left out keep exactly the layers that they had.
- Each file is then read from the same layer as before, or from one that was just written or checked
  for damage. Each layer in the new catalog was in the old one, or was just written or checked.
- The saving that `share` works out is its count of the bytes of files in use before, less its count
  after. That it counts them rightly, and that the saving is never negative, are only tested.
- Making room takes no site past the depth limit. That the rest of `squash` and `share` keeps to the
  limit is only tested. That making room saves at least `--min-saving`, by that same count, is
  checked each time before it's kept.
- `gc` removes a layer only if the catalog that it read doesn't use it. It first saves the catalog
  again or, if the disk is too full for that, syncs the store's folder.

**Saving**
- A change takes the lock before it reads the catalog. It replaces the catalog once, after a sync,
  and succeeds only if it has. That the sync covers its new layers is only tested.
- A layer that's written over an existing file is synced at once. The same for a layer in use whose
  file was lost is only tested.
- `init` writes a catalog only if it has just found none.
- The compiler checks that files are written or removed only in those ways, apart from `export`,
  making folders, and `gc` clearing away unfinished files.

## What's only tested
- The bytes of layers and the catalog on disk: that they read back as they were written, and that a
  store from an earlier version (src/saved_store) still does.
- The command line: that each command passes on its arguments, and what it prints and exports.
  Generated runs of commands are compared with a model that keeps a full copy of each site.
- That a dry run prints and exits as the rollout does, that sites which take the same changes share a
  layer, and that a rollout leaves out only the sites that damage hits.
- That a seal keeps each file or is refused, whenever its upload's names change.
- That a seal refuses a folder that overlaps the store, by each kind of spelling and through links.
- That changes are atomic and durable, under simulated kills, power cuts and disk failures, and that
  the locks are held for long enough to keep commands apart, both simulated and real.
- That no read waits for a change, and no change for a read, even with `gc` waiting behind it.
- Which layers maintenance picks: that sites end up within the depth limit and go on sharing their
  template, that sharing saves what it says, and that it leaves no file that would save enough by
  itself in sites with room, or where room is free to make. Sharing is greedy, so it may not find the
  best saving.
- Where room is made: that a large plugin is stored once on generated histories, and that 200 real
  sites with one stay under 100 MB.
- That maintenance is quick with hundreds of sites, and in slow/full_size.sh with thousands.
- That followers go on sharing their release's files, on generated histories and with 500 real sites,
  that a swollen store shrinks, and that following never makes a squash take more space.
- That `check` and the reads find damage, which is tried at each byte of a layer and at each moment
  of a `cat`, and that maintenance finds a good copy of a file.
- Who is left out for damage: that sound sites are still squashed and shared, that the damage and
  those left out are named, and that `maintain` goes on after that or a full disk. NOTES.md has the
  cases in which a sound site is left out.
- That `gc` works on a full disk, and that a power cut then brings back no site without its layers,
  even if the change before it was killed or its sync failed. This takes the disk's word that a sync
  of a folder has saved its names. If a disk says so falsely after an earlier sync failed, a full
  disk and a power cut can bring back the catalog from before that change, without its layers.

## What's checked at run time
The catalog, each index and each file are compared with their digests when they're read. `cat` reads
a file twice, and prints nothing unless the first reading is right. It checks each block of the
second before it prints that, so if the disk goes wrong in between, the output stops early and it
exits with 3.

## Measurements
These are from a 4-core machine, with the default options. A whole site is a full copy of a 4 MB
template of 1,000 files, with five of them edited.

| Sites | `maintain` took | Store before | Store after |
|-|-|-|-|
| 200 with the same 2 MB plugin, on a template of seven layers | 0.1 s | 429 MB | 29 MB |
| 1,000 with up to five of 30 plugins each, on that template | 5 s | 955 MB | 66 MB |
| 1,000 with 15 of 60 plugins each | 8 s | 1,145 MB | 190 MB |
| 1,000 whole sites that follow nothing | 13 s, and 860 MB of memory | 4,057 MB | 688 MB |
| The same store, once they follow their template | 2 s | 688 MB | 24 MB |

- A second `maintain`, with nothing left to save, took 2 s at most in the stores of 1,000 sites.
- After ten releases and ten uploads each, 500 followers with 35 MB of distinct bytes took 43 MB.
- Squashing 4,000 followers of a template with 20,000 files in 40 layers took under a second.
- Rolling out to 2,000 sites, on a template of 20,000 files, took 0.5 s for a release that changed
  100 files, and 14 to 19 s for one that changed 10,000.
- With 4,000 sites in 9,600 layers that list 1.6 million files, `cat` took 10 ms.

## The code
| In src/ | What it does |
|-|-|
| layers, stacks, indexes, differences, trimming, changes, upgrades, catalogs, site_paths | These are the rules, and use no files. |
| workspaces | It makes maintenance's rearrangements, and can't change what a site shows. |
| squashing, rebasing | They choose which layers to squash, and which followers to put back on their release. |
| sharing, rounds | sharing has the order of its work, and rounds plans each batch of shared layers. |
| room, drafts, outlines | room tries plans on outlines of the layers, and drafts picks each site's steps. |
| stores, and its parts in stores/ | They take the locks, read and write layers, mend them, and save maintenance's work. |
| catalog_files, layer_files, garbage | The first two are the formats on disk, and garbage is `gc`. |
| uploads, sites, rollouts | They move a site's files in and out, and take a release to each site. |
| main, operands | main is the command, and operands refuses mistyped folders. |

A module's tests are beside it. Those that run whole commands on a simulated machine are in
src/command_tests/, by subject, and the scripts in test/ and slow/ run the built program. To check a
change, run `stet prove --thorough` and `stet test --thorough --scripts`. NOTES.md has the rules that
it must keep.
