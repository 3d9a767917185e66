# Reviews

## 2027-01-08, at ac8fdc0
I found one bug, which costs time. I saw no lost data, wrong bytes or panic.

**Tried,** on the built program:
- About 950 random runs of 220 steps, against a model that keeps full copies. They had seals, restore
  points, renames, rollouts, and maintenance at depths 1 to 8. Half had damaged or lost layers.
- 14,000 seals, with renames and reads, beside 388 rollouts and `maintain`s that were killed midway.
- 40 odd file names, a path of 256 long names, empty and `-` arguments, an export into the store, a
  damaged index size, and the program piped into itself.
- 2,000 sites on a template of 20,000 files, ten releases to 1,000 sites, a site of 3,000 layers, 40
  nights of restore points, and many mixes of plugins.

I didn't try a full disk, a power cut or an unreadable file, which I couldn't set up here.

### Bug: `maintain` takes minutes when sites have many plugins, even with nothing to do
**Input.** Each site has 15 of 60 plugins, which are 20 files and 20 to 160 KB each. In an empty
folder, run this with the number of sites, and then run `sitestore store maintain` twice.

```python
import os, random, shutil, subprocess, sys
def store(*a): subprocess.run(["sitestore", "store", *a], check=True, stdout=subprocess.DEVNULL)
r = random.Random(1)
store("init")
plugins = [[r.randbytes(size) for _ in range(20)] for size in [1000, 2000, 4000, 8000] * 15]
for n in range(int(sys.argv[1])):
    shutil.rmtree("up", ignore_errors=True)
    for p in r.sample(range(60), 15):
        os.makedirs(f"up/plugins/{p}")
        for f, data in enumerate(plugins[p]): open(f"up/plugins/{p}/{f}.php", "wb").write(data)
    open("up/config", "w").write(f"site {n}")
    store("create", f"s{n}")
    store("seal", f"s{n}", "up")
```

**Right answer.** It should take seconds. SPEC.md has thousands of sites, and README.md gives 4 to 5 s
for 1,000 with a few plugins each. On this same store of 1,000, `maintain --max-depth 20` takes 1.4 s.

**What it did.** The time is all in the `share` step, on one core, with the store in memory.

| Sites | First `maintain` | Second, which saves 0 bytes |
|-|-|-|
| 500 | 76 s | 16 s |
| 1,000 | 280 s | 45 s |
| 2,000 | stopped after 25 minutes, with nothing shared | |

No site can be changed meanwhile: a `seal` waited 41 s behind the run that saved nothing. With 10
plugins each, 1,000 sites took 58 s. It's as slow for followers of a template of one layer or seven.

### For the owner to decide
README.md or NOTES.md names each of these. I tried them, and each could hurt a user.
1. **One flipped bit in the catalog makes every site unreadable.** There's no second copy, and no
   command to recover it. `init` on that store still exits with 0.
2. **`gc` can stop all reads.** When it was started during the 45 s `share` above, a `cat` of six
   bytes waited 41 s.
3. **Readers can hold off `gc`, and so `maintain`, without end.** With eight `cat`s of a 3 MB file
   running in loops, it hadn't begun after 60 s. And a loop over `sitestore store sites | while read`
   that runs `gc` hangs, once the list is too long for the pipe, as it was with 3,300 names.
4. **Going back a release and forward again can undo a customer's change, with no conflict.** A site
   on v2 deletes install.php, which v1 lacks. After rollouts of v1 and v2, the file is back. And if a
   site makes the same fix that v2 later makes, rollouts of v2 and v1 take its fix away.
5. **A redeploy doesn't mend a damaged file, or mention it.** `seal SITE FOLDER --delete /` with the
   good files prints `nothing changed` and exits with 0, and `cat` still fails. If the layer's index
   is what's damaged, that seal fails too.
6. **Modes aren't kept.** A private file of mode 600 is exported as 644, and a script can no longer
   be run. With the usual umask, any local user can read the layers' files.
7. **A dry run can promise an update that fails.** With a byte of the release's file damaged, it
   prints `1 updated` and exits with 0. The rollout leaves the site out and exits with 3.
8. **Copies can take much more space than the distinct bytes.** The 1,000 sites above have 4.5 MB of
   plugins, which take about 180 MB at the default depth. With a week of nightly restore points, 100
   followers with under 40 MB of distinct bytes took 97 MB.
