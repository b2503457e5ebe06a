#!/usr/bin/env python3
# Packs and restores a large snapshot with the built program, $PROGRAM, and checks the batch and the
# final memory against plain Python. It runs in an empty folder. MIB sets the snapshot's size.
import collections
import os
import random
import subprocess
import time

PAGE = 4096
PAGES = int(os.environ.get("MIB", 256)) * 256
STARTS = 8
rng = random.Random(1)


def run(*arguments):
    began = time.monotonic()
    subprocess.run([os.environ["PROGRAM"], *arguments], check=True)
    print(f"{arguments[0]} took {time.monotonic() - began:.2f} s\n", flush=True)


def make_start(name, hot_pages):
    """Writes a trace that mostly uses the hot pages, and returns its events."""
    events = []
    for _ in range(PAGES):
        page = rng.choice(hot_pages) if rng.random() < 0.995 else rng.randrange(PAGES)
        [verb] = rng.choices(["read", "write", "release"], [80, 19, 1])
        offset = 0 if verb == "release" else rng.randrange(PAGE - 8)
        operand = {"read": 8, "write": rng.randbytes(8).hex(), "release": PAGE}[verb]
        events.append((verb, page * PAGE + offset, operand))

    with open(name, "w") as trace:
        for index, (verb, address, operand) in enumerate(events):
            trace.write(f"{index // 4} {verb} {address:#x} {operand}\n")

    return events


memory = bytearray()
for _ in range(PAGES // 256):
    memory += rng.randbytes(256 * PAGE)

with open("snapshot", "wb") as snapshot:
    snapshot.write(memory)

hot_pages = rng.sample(range(PAGES), PAGES // 16)
traces = [f"{start}.trace" for start in range(STARTS)]
needed_by = collections.Counter()
for name in traces:
    first_verb = {}
    for verb, address, _ in make_start(name, hot_pages):
        first_verb.setdefault(address // PAGE, verb)

    needed_by.update(page for page, verb in first_verb.items() if verb != "release")

room = len(hot_pages) * 99 // 100
run("pack", "snapshot", *traces, "--out", "image", "--budget", str(room * PAGE))
os.remove("snapshot")

batch = sorted(sorted(needed_by, key=lambda page: (-needed_by[page], page))[:room])
with open("image", "rb") as image:
    checksums_size = -(-8 * (1 + PAGES) // PAGE) * PAGE
    image.seek(-PAGES * PAGE - checksums_size, os.SEEK_END)
    for page in batch:
        assert image.read(PAGE) == memory[page * PAGE : (page + 1) * PAGE], f"page {page}"

for verb, address, operand in make_start("new.trace", hot_pages):
    if verb == "write":
        memory[address : address + 8] = bytes.fromhex(operand)
    elif verb == "release":
        memory[address : address + PAGE] = bytes(PAGE)

run("restore", "image", "new.trace", "--out", "memory")
with open("memory", "rb") as restored:
    assert restored.read() == memory, "the restored memory differs"
