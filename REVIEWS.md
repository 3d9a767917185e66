# Reviews
The four bugs below have since been fixed, and so has the first review's point 2, on `gc`. The owner
has let the other points stand.

## 2027-01-08, at ac8fdc0
I found one bug, which costs time. I saw no lost data, wrong bytes or panic.

**Tried,** on the built program:
- About 950 random runs of 220 steps, against a model that keeps full copies. They had seals, restore
  points, renames, rollouts, and maintenance at depths 1 to 8. Half had damaged or lost layers.
- 14,000 seals, with renames and reads, beside 388 rollouts and `maintain`s that were killed midway.
- 40 odd file names, a path of 256 long names, empty and `-` arguments, an export into the store, a
  damaged index size, and the program piped into itself.
- 2,000 sites on a template of 20,000 files, ten releases to 1,000 sites, a site of 3,000 layers, 40
  nights of restore points, and many mixes of plugins.

I didn't try a full disk, a power cut or an unreadable file, which I couldn't set up here.

### Bug: `maintain` takes minutes when sites have many plugins, even with nothing to do
**Input.** Each site has 15 of 60 plugins, which are 20 files and 20 to 160 KB each. In an empty
folder, run this with the number of sites, and then run `sitestore store maintain` twice.

```python
import os, random, shutil, subprocess, sys
def store(*a): subprocess.run(["sitestore", "store", *a], check=True, stdout=subprocess.DEVNULL)
r = random.Random(1)
store("init")
plugins = [[r.randbytes(size) for _ in range(20)] for size in [1000, 2000, 4000, 8000] * 15]
for n in range(int(sys.argv[1])):
    shutil.rmtree("up", ignore_errors=True)
    for p in r.sample(range(60), 15):
        os.makedirs(f"up/plugins/{p}")
        for f, data in enumerate(plugins[p]): open(f"up/plugins/{p}/{f}.php", "wb").write(data)
    open("up/config", "w").write(f"site {n}")
    store("create", f"s{n}")
    store("seal", f"s{n}", "up")
```

**Right answer.** It should take seconds. SPEC.md has thousands of sites, and README.md gives 4 to 5 s
for 1,000 with a few plugins each. On this same store of 1,000, `maintain --max-depth 20` takes 1.4 s.

**What it did.** The time is all in the `share` step, on one core, with the store in memory.

| Sites | First `maintain` | Second, which saves 0 bytes |
|-|-|-|
| 500 | 76 s | 16 s |
| 1,000 | 280 s | 45 s |
| 2,000 | stopped after 25 minutes, with nothing shared | |

No site can be changed meanwhile: a `seal` waited 41 s behind the run that saved nothing. With 10
plugins each, 1,000 sites took 58 s. It's as slow for followers of a template of one layer or seven.

### For the owner to decide
README.md or NOTES.md names each of these. I tried them, and each could hurt a user.
1. **One flipped bit in the catalog makes every site unreadable.** There's no second copy, and no
   command to recover it. `init` on that store still exits with 0.
2. **`gc` can stop all reads.** When it was started during the 45 s `share` above, a `cat` of six
   bytes waited 41 s.
3. **Readers can hold off `gc`, and so `maintain`, without end.** With eight `cat`s of a 3 MB file
   running in loops, it hadn't begun after 60 s. And a loop over `sitestore store sites | while read`
   that runs `gc` hangs, once the list is too long for the pipe, as it was with 3,300 names.
4. **Going back a release and forward again can undo a customer's change, with no conflict.** A site
   on v2 deletes install.php, which v1 lacks. After rollouts of v1 and v2, the file is back. And if a
   site makes the same fix that v2 later makes, rollouts of v2 and v1 take its fix away.
5. **A redeploy doesn't mend a damaged file, or mention it.** `seal SITE FOLDER --delete /` with the
   good files prints `nothing changed` and exits with 0, and `cat` still fails. If the layer's index
   is what's damaged, that seal fails too.
6. **Modes aren't kept.** A private file of mode 600 is exported as 644, and a script can no longer
   be run. With the usual umask, any local user can read the layers' files.
7. **A dry run can promise an update that fails.** With a byte of the release's file damaged, it
   prints `1 updated` and exits with 0. The rollout leaves the site out and exits with 3.
8. **Copies can take much more space than the distinct bytes.** The 1,000 sites above have 4.5 MB of
   plugins, which take about 180 MB at the default depth. With a week of nightly restore points, 100
   followers with under 40 MB of distinct bytes took 97 MB.

## 2027-01-08, a second review, at e9b78f7
I found three more bugs. One loses files without warning, and two cost time. I saw no wrong bytes or
panic. The code hasn't changed since the review above, so its bug stands too.

**Tried,** on the built program:
- About 10,900 runs of `seal`, `rollout`, `maintain`, `gc`, `rename`, `export`, `cat`, `ls` and
  `check`, each with one system call made to fail by strace: a full disk, a quota, an I/O error,
  denied access, a missing file or too many open files. None damaged the store. They led to bug 1.
- An upload that's replaced while its seal waits, or changed while it's read. A store, a catalog and
  layers/ reached through links, a backup made of hard links, and a limit on file size.
- A file of 5 GiB, names that look like options, and exports to targets that exist or are links.
- Up to 2,000 followers through as many as 20 releases, with conflicts and restore points in some
  runs, deep templates, and sites that were uploaded whole.

I didn't try a power cut, or a disk that's really full. Run each script below in an empty folder. The
times are with the store in memory.

### Bug 1: `seal` loses a folder that's renamed while the upload is listed, and exits with 0
**Input.** An upload of 20,000 files, in which one folder is renamed just after the seal begins.

```sh
mkdir -p up/albums; for i in $(seq 50); do echo $i > up/albums/$i.jpg; done
for d in $(seq 200); do mkdir up/d$d; (cd up/d$d; touch $(seq 100)); done
s() { sitestore store "$@"; }
s init; s create shop; s seal shop up; s save shop@all
for delay in $(seq 0 0.005 0.1); do
  (sleep $delay; mv up/albums up/photos) &
  s seal shop up --delete /; code=$?; wait
  echo "$delay: exit $code, $(s ls shop -R | grep -c jpg) photos"
  mv up/photos up/albums; s restore shop@all
done
```

**Right answer.** The site has 50 photos every time, since they were in the upload at every moment.
The seal may take them under either name, or refuse, as it does for a file whose bytes change.

**What it did.** In 13 of 63 tries, at delays of about 5 to 20 ms, the site ended with no photos under
either name. The seal printed `sealed 1 entry, 0 bytes` and exited with 0. A first upload, without
`--delete`, leaves them out just as quietly. The window is short, and it takes an upload that's in
use, such as a customer's live folder.

### Bug 2: `maintain` takes minutes on sites that were uploaded whole, with a few edits each
**Input.** Each site is a copy of one template of 1,000 files and 4 MB, with five files edited, as when
a host brings in its existing sites. Run this with the number of sites, and then `maintain` twice.

```python
import os, random, subprocess, sys
def store(*a): subprocess.run(["sitestore", "store", *a], check=True, stdout=subprocess.DEVNULL)
def put(path, data): os.makedirs(os.path.dirname(path), exist_ok=True); open(path, "wb").write(data)
r = random.Random(1)
template = {f"up/d{i % 40}/f{i}.php": r.randbytes(4000) for i in range(1000)}
for path in template: put(path, template[path])
store("init")
for n in range(int(sys.argv[1])):
    edited = r.sample(sorted(template), 5)
    for path in edited: put(path, r.randbytes(4000))
    store("create", f"s{n}")
    store("seal", f"s{n}", "up")
    for path in edited: put(path, template[path])
```

**Right answer.** It should take seconds. These are SPEC.md's "thousands of sites that began from the
same few templates", and 200 of them take 1.3 s.

**What it did.** No site needs squashing. Unlike the first review's bug, it's no better with
`--max-depth 20`, which took 92 s for 1,000 sites.

| Sites | First `maintain` | Second, which saves 0 bytes | Store before and after | Distinct bytes |
|-|-|-|-|-|
| 200 | 1.3 s | 0.1 s | 811 MB, 92 MB | 8 MB |
| 500 | 13 s | 1 s | 2,028 MB, 366 MB | 14 MB |
| 1,000 | 96 s | 41 s | 4,057 MB, 720 MB | 24 MB |
| 2,000 | stopped after 20 minutes | | 8,115 MB, unchanged | 44 MB |

### Bug 3: `squash` takes over a minute to write nine small layers
**Input.** A template of 20,000 tiny files, built in 40 seals, and followers that each add one file.
Run this with the number of sites, and then `sitestore store squash`.

```sh
s() { sitestore store "$@"; }
s init; s create t
for l in $(seq 40); do
  mkdir -p up/wp-content/plugins/p$l/src
  for f in $(seq 500); do echo $l $f > up/wp-content/plugins/p$l/src/$f.php; done
  s seal t up; rm -r up
done
s save t@v1; mkdir up
for n in $(seq $1); do echo $n > up/config; s create s$n --follow t@v1; s seal s$n up; done
```

**Right answer.** It should take a few seconds. It writes nine layers, of 2 MB in all, however many
sites there are, and with two sites it takes 0.2 s.

**What it did.** It took 49 s for 2,000 sites and 98 s for 4,000, while a seal of one file waited 96 s.
Regular maintenance doesn't avoid it: with 2,000 followers, and releases that each change 10,000 of
20,000 files, `maintain` took a minute after the eighth rollout, and again after the ninth.

### For the owner to decide
These follow from README.md or NOTES.md, and aren't in the list above. I tried each.
1. **Sites that were uploaded whole can keep 30 times their distinct bytes,** as in bug 2's table.
   When I saved the template as a release and had the 1,000 sites `follow` it, the next `maintain`
   reached 24 MB in a second. README.md doesn't suggest that.
2. **One damaged byte stops a site's whole export, and nothing names the file.** `export` and `check`
   name the layer, so finding the file, or rescuing the others, takes a `cat` of each.
3. **`rollout --keep-own` can need far more disk than the release.** With 1,000 sites that had each
   edited five files, a release that changed 1 MB took the store from 27 MB to 237 MB, until `maintain`.
4. **With `--keep-own`, one stray file keeps a whole folder that the release removed.** A site that had
   added plug/cache.txt kept the template's plug/a.php too, which matters if that was removed as
   unsafe. The conflict is printed once, and the site then counts as up to date.
5. **`follow` takes any release on trust.** A site made from v1, and told to follow v2, kept a plugin
   that v2 had removed. The rollout of v3 said `updated`, with no conflict.
6. **Deleting a file doesn't erase it.** After `seal --delete key` and `maintain`, with no restore
   point, the key's bytes were still in layers/, since the site wasn't deep enough to be squashed.
7. **A site can't be dropped to make room on a full disk.** `drop` exits with 3, so if `gc` has nothing
   to remove, the space has to come from outside the store.
