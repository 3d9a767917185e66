#!/usr/bin/env python3
# Sites with more in common than their layers can share: whole copies of a template with five files
# edited, and mixes of 15 of 60 plugins. Other writers wait for `maintain`, so it has to be quick.
#
# With no arguments this is scaled down. slow/full_size.sh passes the real sizes.
import os, random, resource, shutil, subprocess, sys


def store(*arguments):
    command = [os.environ["PROGRAM"], "store", *map(str, arguments)]
    return subprocess.run(command, check=True, stdout=subprocess.PIPE, text=True).stdout


def put(path, data):
    os.makedirs(os.path.dirname(path), exist_ok=True)
    with open(path, "wb") as file:
        file.write(data)


# Each of these fills the folder `up` for one site after another. Sizes are divided by `shrink`.
def whole(rng, shrink):
    template = {f"up/d{n % 40}/f{n}.php": rng.randbytes(4000 // shrink) for n in range(1000)}
    edited = template
    while True:
        for path in edited:
            put(path, template[path])
        edited = rng.sample(sorted(template), 5)
        for path in edited:
            put(path, rng.randbytes(4000 // shrink))
        yield


def plugins(rng, shrink):
    for plugin, size in enumerate([1000, 2000, 4000, 8000] * 15):
        for n in range(20):
            put(f"plugins/{plugin}/{n}.php", rng.randbytes(size // shrink))
    os.makedirs("up/plugins")
    while True:
        chosen = rng.sample(range(60), 15)
        for plugin in chosen:
            os.rename(f"plugins/{plugin}", f"up/plugins/{plugin}")
        put("up/config", str(chosen).encode())
        yield
        for plugin in chosen:
            os.rename(f"up/plugins/{plugin}", f"plugins/{plugin}")


# The limit is on the processor's time, so that a busy machine doesn't fail it.
def maintain(shrink, max_seconds):
    def spent():
        return sum(resource.getrusage(resource.RUSAGE_CHILDREN)[:2])

    start = spent()
    report = store("maintain", "--min-saving", (1 << 20) // shrink)
    seconds = spent() - start
    print(f"{seconds:.1f} s: {report.splitlines()[1]}", flush=True)
    assert seconds < max_seconds, f"maintain took over {max_seconds} s"
    return report


def try_crowd(shape, sites, shrink, max_seconds, max_bytes):
    os.mkdir(shape.__name__)
    os.chdir(shape.__name__)
    store("init")
    for site, _ in zip(range(sites), shape(random.Random(1), shrink)):
        store("create", site)
        store("seal", site, "up")

    maintain(shrink, max_seconds)
    assert "saved 0 bytes" in maintain(shrink, max_seconds / 2)
    size = sum(layer.stat().st_size for layer in os.scandir("store/layers"))
    print(f"{size:,} bytes")
    assert size < max_bytes
    assert all(int(row.split()[1]) <= 8 for row in store("sites").splitlines())
    store("check")
    store("export", sites - 1, "last")
    subprocess.run(["diff", "-r", "up", "last"], check=True)
    os.chdir("..")
    shutil.rmtree(shape.__name__)


if sys.argv[1:]:
    try_crowd({"whole": whole, "plugins": plugins}[sys.argv[1]], *map(int, sys.argv[2:]))
else:
    try_crowd(plugins, sites=400, shrink=10, max_seconds=12, max_bytes=15_500_000)
    try_crowd(whole, sites=500, shrink=10, max_seconds=12, max_bytes=48_000_000)
