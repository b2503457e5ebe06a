#!/usr/bin/env python3
# Packs and restores a large snapshot with the built program, $PROGRAM, and checks the batch, its
# filled gaps, the warm list and the final memory against plain Python. It runs in an empty folder.
# MIB sets the snapshot's size.
import collections
import os
import random
import subprocess
import time

PAGE = 4096
PAGES = int(os.environ.get("MIB", 256)) * 256
STARTS = 8
rng = random.Random(1)


def run(*arguments):
    began = time.monotonic()
    report = subprocess.check_output([os.environ["PROGRAM"], *arguments], text=True)
    print(f"{report}{arguments[0]} took {time.monotonic() - began:.2f} s\n", flush=True)
    return report


def make_start(name, hot_pages):
    """Writes a trace that mostly uses the hot pages, and returns its events."""
    events = []
    for _ in range(PAGES):
        page = rng.choice(hot_pages) if rng.random() < 0.995 else rng.randrange(PAGES)
        [verb] = rng.choices(["read", "write", "release"], [80, 19, 1])
        offset = 0 if verb == "release" else rng.randrange(PAGE - 8)
        operand = {"read": 8, "write": rng.randbytes(8).hex(), "release": PAGE}[verb]
        events.append((verb, page * PAGE + offset, operand))

    with open(name, "w") as trace:
        for index, (verb, address, operand) in enumerate(events):
            trace.write(f"{index // 4} {verb} {address:#x} {operand}\n")

    return events


memory = bytearray()
for _ in range(PAGES // 256):
    memory += rng.randbytes(256 * PAGE)

with open("snapshot", "wb") as snapshot:
    snapshot.write(memory)

hot_pages = rng.sample(range(PAGES), PAGES // 16)
traces = [f"{start}.trace" for start in range(STARTS)]
needed_by = collections.Counter()
earliest = {}
for name in traces:
    first_use = {}
    for index, (verb, address, _) in enumerate(make_start(name, hot_pages)):
        first_use.setdefault(address // PAGE, (verb, index // 4))

    for page, (verb, micros) in first_use.items():
        if verb != "release":
            needed_by[page] += 1
            earliest[page] = min(earliest.get(page, micros), micros)

room = len(hot_pages) * 99 // 100
run("pack", "snapshot", *traces, "--out", "image", "--budget", str(room * PAGE))
warm_room = len(hot_pages) // 2
sizes = ["--budget", str(room // 2 * PAGE), "--warm", str(warm_room * PAGE)]
run("pack", "snapshot", *traces, "--out", "warm-image", *sizes)

# This budget has room for only some of the gaps.
filled_room = len(hot_pages) * 5 // 4
sizes = ["--budget", str(filled_room * PAGE), "--fill-gaps", str(8 * PAGE)]
report = run("pack", "snapshot", *traces, "--out", "filled-image", "--min-starts", "2", *sizes)
os.remove("snapshot")

ranked = sorted(needed_by, key=lambda page: (-needed_by[page], page))
warm = sorted(ranked[room // 2 :], key=lambda page: (-needed_by[page], earliest[page], page))
filled = sorted(page for page in ranked if needed_by[page] >= 2)
gaps = [range(low + 1, high) for low, high in zip(filled, filled[1:]) if 1 <= high - low - 1 <= 8]
assert len(filled) < filled_room < len(filled) + sum(map(len, gaps))
gaps.sort(key=lambda gap: (-max(needed_by[p] for p in gap), -min(needed_by[p] for p in gap)))
unfilled = []
for gap in gaps:
    if len(filled) + len(gap) <= filled_room:
        filled += gap
    else:
        unfilled.append(len(gap))

assert f"gaps filled    {len(gaps) - len(unfilled):,}, with" in report
assert f"gaps unfilled  {len(unfilled):,}, with {sum(unfilled):,} pages" in report

first_pages = {
    "image": sorted(ranked[:room]),
    "warm-image": sorted(ranked[: room // 2]) + warm[:warm_room],
    "filled-image": sorted(filled),
}

for name, pages in first_pages.items():
    with open(name, "rb") as image:
        checksums_size = -(-8 * (1 + PAGES) // PAGE) * PAGE
        image.seek(-PAGES * PAGE - checksums_size, os.SEEK_END)
        for page in pages + sorted(set(range(PAGES)) - set(pages)):
            assert image.read(PAGE) == memory[page * PAGE : (page + 1) * PAGE], f"{name}: {page}"

for verb, address, operand in make_start("new.trace", hot_pages):
    if verb == "write":
        memory[address : address + 8] = bytes.fromhex(operand)
    elif verb == "release":
        memory[address : address + PAGE] = bytes(PAGE)

for name, options in [("image", []), ("warm-image", ["--read-ahead", "1M"]), ("filled-image", [])]:
    run("restore", name, "new.trace", "--out", "memory", *options)
    with open("memory", "rb") as restored:
        assert restored.read() == memory, f"the memory restored from {name} differs"
