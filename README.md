# lazy-restore

A saved container usually has to load all of its memory before it can answer a request. This command shows how much sooner it could answer if it resumed with only the pages that it's likely to need.

`pack` learns from traces of earlier starts which pages are needed most often, and moves them into one **opening batch** at the front of an image. `restore` replays a start against that image while the other pages arrive on demand or in the background, and compares the waiting with loading everything first. A **fault** is a wait for a page that hasn't arrived yet.

The bytes are really moved, but the process and the storage's timing are simulated, so a report is the same on any machine.

## Try it

Run these in the project's folder. They make a snapshot of 256 MiB, pack it by the traces of three starts, and replay a fourth.

    stet build -o lazy-restore
    head -c 256M /dev/zero > snapshot
    ./lazy-restore pack snapshot example/earlier-*.trace --budget 5M --out image
    ./lazy-restore restore image example/new.trace

The last two commands print these reports:

    snapshot       65,536 pages (256 MiB)
    needed         1,612 pages (6.3 MiB), over 3 starts
    opening batch  1,280 pages (5 MiB), with a table of 25 B
    coverage       91.2% of what those starts needed

                       load first        lazy
    wait to resume     512.100 ms   10.108 ms
    wait on faults       0.000 ms    0.847 ms
    total wait         512.100 ms   10.955 ms
    first answer at    515.900 ms   14.755 ms
    last read ends at  512.100 ms  707.955 ms

    The lazy restore saved 501.145 ms, or 97.8% of the wait.
    faults: 6, and the longest took 0.308 ms
    late pages dropped: 6
    checksum of the bytes that the process read: 9eebbceb

To see what the learning is worth, pack with `--budget 0`. The same start then has 1,095 faults, and waits 118.713 ms.

## When a start runs past the batch

Two options help, and each works without the other:

- `pack --warm SIZE` stores a **warm list** right after the batch, so the background reads fetch it first. It has the pages that earlier starts needed and the batch left out: first those that more starts needed, and then those that were needed earlier. The process waits for the list's table, but not for its pages.
- `restore --read-ahead SIZE` has a fault also fetch the missing pages that follow its own in the image, for one latency. The process goes on as soon as its own page is there.

With a batch of only 1 MiB, most of the example's start is outside it:

    ./lazy-restore pack snapshot example/earlier-*.trace --budget 1M --warm 8M --out image
    ./lazy-restore restore image example/new.trace --read-ahead 128K

Each report gains a line:

    warm list      1,356 pages (5.3 MiB), which brings that to 100.0%
    pages read ahead: 704, and the start needed 657

| `--budget` | `--warm` | `--read-ahead` | Faults | Total wait |
|-|-|-|-:|-:|
| 1M | | | 839 | 93.113 ms |
| 1M | 8M | | 681 | 75.863 ms |
| 1M | | 128K | 55 | 12.481 ms |
| 1M | 8M | 128K | 45 | 10.530 ms |
| 5M | | | 6 | 10.955 ms |
| 5M | 8M | | 6 | 10.955 ms |
| 5M | | 32K | 2 | 10.478 ms |
| 5M | | 1M | 2 | 12.416 ms |

With 5M, the start only lacks a product that no earlier start needed, so the list can't help. Reading too far ahead costs time, as the last row shows, because the next fault has to wait for that read.

## When the batch has small gaps

A few starts never touch quite every page of a busy heap, so the batch has gaps, and the next start faults in them. A **gap** is a run of pages that the batch leaves out, with a page of the batch just before it and another just after it.

`pack --fill-gaps SIZE` puts each gap of at most SIZE in the batch too, whether or not any start needed its pages. They're then like the batch's others, so the report's `opening batch` and `coverage` count them, and they aren't in the warm list. Its `needed` line doesn't change.

**The batch still fits `--budget`.** Gaps only get the room that's spare, so if the needed pages use it all, none is filled until you raise it. A gap is filled whole or not at all. This start leaves gaps of one, two and three pages, and the budget has five to spare:

    printf '0 read %s 8\n' 0x1000 0x3000 0x6000 0xa000 |
      ./lazy-restore pack snapshot /dev/stdin --fill-gaps 64K --budget 36K --out image

The report counts the gaps of at most SIZE that were filled, and those that stay open. It leaves out either line if there are none.

    opening batch  7 pages (28 KiB), with a table of 4 B
    gaps filled    2, with 3 pages (12 KiB)
    gaps unfilled  1, with 3 pages (12 KiB), for lack of budget

## Options

| Command | Option | Default | Meaning |
|-|-|-|-|
| `pack` | `--out IMAGE` | required | Where to write the image |
| | `--budget SIZE` | 16M | The most memory to put in the opening batch |
| | `--min-starts N` | 1 | Leave out pages that fewer starts needed, unless they're in a filled gap |
| | `--fill-gaps SIZE` | 0 | The largest gap to fill, while the budget has room |
| | `--warm SIZE` | 0 | The most memory to put in the warm list |
| `restore` | `--out MEMORY` | | Save the process's memory, once all of it has loaded |
| | `--latency TIME` | 100us | The storage's delay for each read |
| | `--bandwidth SIZE` | 500M | How much the storage reads in a second |
| | `--read-size SIZE` | 128K | The most that one background read fetches |
| | `--read-ahead SIZE` | 0 | The most that a fault fetches after its own page |

The exit code is 1 for a bad snapshot, trace or image, and 2 for a bad command line, a file that can't be read or written, an input that changes while it's being read, or an `--out` whose permissions change while it's being saved. It's 101 if the report can't be printed.

## Files

A **snapshot** is a plain dump of memory from address 0, in pages of 4,096 bytes.

A **trace** is one start, from when the process resumes until it answers its first request. Each line begins with the microseconds that the process has run for, leaving out any wait for memory. Numbers are decimal, or hex after `0x`. A start **needs** a page if it reads or writes the page before releasing it.

    0    read    0x400000  8192      # an address and a size
    300  write   0x2000040 01ff      # an address and the bytes, in hex
    900  release 0x100000  0x200000  # whole pages, which then read as zeros

An **image** has a header, the batch's table and any warm list's, the batch, the list, the other pages and then a checksum of 8 bytes for each page. src/image_format.stet has the format. `restore` checks each page that it reads, and stops at the first bad one:

    lazy-restore: image: the page at 0x3000 is damaged

That's the page's address in memory. The checksums don't count toward the table or the budget, and take no simulated time, so neither report shows them.

An image that was packed before there were checksums still restores, with a line on standard error that says its pages are unchecked. Restoring any image with an empty trace and `--out` gives back its snapshot, so to give an old one checksums, do that and pack the result.

On 2 GiB and eight traces of half a million lines each, `pack` took 1.3 s and 21 MiB of memory, with or without a warm list. `restore` with `--out` took about 2 s, and as much memory as the snapshot. Most of that time was the system's.

## Limits

- `pack`'s memory grows with the snapshot. It was 214 MiB for 32 GiB.
- `restore` may need as much memory as the snapshot, even without `--out`.
- A trace's line is held whole, so a huge one can use up the memory.
- `pack` knows an image by its first eight bytes, which are `LAZYIMG1`, `LAZYIMG2` or `LAZYWARM`. So real memory that begins so can't be packed, and an image that has lost those bytes isn't recognized.
- `pack` refuses a trace of zero bytes, as from a pipe whose writer died at once. A trace that's cut short anywhere else may go unnoticed.
- A change to a snapshot or a trace while it's being read may go unnoticed if it keeps the file's size and time, as `cp -p` or a write through `mmap` can. So may one to an image without checksums.
- A save looks at the old file's permissions once the new one is written and synced, and then renames it. A change in those last moments can still be missed, and is then undone. So can a change to the ACL of a file that you can't read.
- A command that's killed can leave a hidden file beside `--out`, such as `.image.KEY.saving~`, with part of the memory in it. The next save to that name removes it, unless you can't list the folder or write to that file, or the disk has no locks.
- A save beside a file such as `.out.0123456789abcdef.saving~`, which only looks like a hidden file of the output `out`, leaves it alone and succeeds. But it prints a line on standard error that begins "A name was denied".
- package.stet lets the program read anything, so that it can list the folder of `--out`. There's no narrower limit that allows that.
- The checksums are CRCs, which catch accidents. They have 32 bits for the header and the tables, and 64 for the rest, so damage to more than one byte could in rare cases get past them. Someone who can write to an image can forge them.

## What's proved

`stet prove` proves these for every input. They cover the logic, and not what goes in and out of it. Unless they say otherwise, they're about a command that succeeds, and a file that doesn't change while it's read. They don't rule out a panic, an endless loop or running out of memory.

**Packing**
- A page counts once for each start that read or wrote it before releasing it.
- The batch fits `--budget`, even with its gaps filled.
- Before its gaps are filled, the batch has no page below `--min-starts`. No page that meets `--min-starts` is left out while there's room, or for one that fewer starts needed.
- Filling takes no page out of the batch, and adds only whole gaps of at most `--fill-gaps`. Such a gap is left open only if it's larger than the room that the budget has left.
- Each gap of at most `--fill-gaps` is counted once, as filled or unfilled, and so are its pages. No larger gap is counted.
- The warm list fits `--warm`, and has only pages that some start needed and that aren't in the batch. It has the highest ranked of those, in order, and as many as fit.
- An image has each page of the snapshot once: first the batch, then the list in its own order, and then the others in address order. Its tables give back that batch and list, and its checksums are those of the snapshot's pages.
- A file that begins with the eight bytes that mark an image is never packed, whatever follows, and no other file is refused for being an image.

**Reading an image or a trace**
- An undamaged image of any size and kind opens unless the system fails to read it. It has the batch and the list that it was packed with. Each page that's read from it is the snapshot's, and none is ever called damaged.
- The list that's read from an image never names a page twice, in the batch or past the end.
- If any one byte of a good image's header, tables, checksums or padding is changed, the image is refused. If the byte is in a page, and the image has checksums, no read gives a wrong page.
- If an image has checksums, no page gets past them unchecked, even if the file changes during the restore.
- No line of a trace and neither of an image's tables can make the code that parses it panic.
- A trace's line is never accepted with a CR before its last byte.

**Restoring**
- The process resumes with the whole batch and no other page. No page is missing when the memory is saved or the report is made.
- A page that arrives never alters one that the process already has, has changed or has released.
- A fault goes ahead of every queued background read, and wins a tie with one. It waits at most for the read that had already begun, and then for a read of its own page alone. That earlier read may be a long one: a background read, or the last fault's read-ahead.
- A fault reads ahead only the missing pages that come right after its own in the image. It stops at its limit, the image's end or the first page that isn't missing.
- With any batch, warm list and read-ahead, the process reads, and ends up with, the same bytes as if everything had been loaded first. That's proved for each event, provided that the replay is given the pages that it asks for.

## What's only tested

`stet test --scripts` runs these tests. Those in src/end_to_end/ run both commands on a simulated machine, and the scripts in test/ run the built program.

**From end to end**
- Good input succeeds, the options and all of a trace's events are read correctly, the right bytes reach `--out`, and the right numbers reach the reports. Tests compare both commands with the slow, plain versions in src/plain.tests, on generated starts of 12 pages.
- Examples check the options' defaults, the rest of both reports, and the refusal of bad input.
- On 256 MiB, the batch, its filled gaps, the warm list and the memory match a version in Python.
- A snapshot of 5 GiB packs and restores. That script, test/huge.sh, needs as much disk and memory.

**Packing**
- Lower addresses win a tie for the batch, as in a plain sort.
- Gaps get the spare room in the right order when it won't hold them all, and the `gaps filled` and `gaps unfilled` lines have the right numbers. Both are compared with a plain version.
- On generated lists, the warm list's table takes at most 10 bytes a run.
- Examples show that an empty warm list changes nothing, that a `--fill-gaps` that fills nothing gives the same image, and that the checksums keep to their size.

**Reading an image or a trace**
- On generated starts, `restore` stops at the first flipped, zeroed, misplaced or foreign page that it reads, and names its address. Any one changed byte gives a refusal, or else the right report and memory.
- Examples show that an image is refused if its list names a page twice, in the batch or past the end, and that an image without checksums restores.
- On generated traces, every event counts or the first stray CR's line is named, and `pack` refuses an empty trace.

**Restoring**
- `restore` gives the replay the pages that it asks for from the image.
- Reads come in the right order, keep to `--read-size` and `--read-ahead`, and take the right time. The pages that a fault reads ahead arrive together when its read ends, and the report says how long each wait took. These are compared with a plain storage that moves a microsecond at a time.
- Examples show that a long table takes longer to read.

**Saving**
- Examples show that a new output is private, and that one which replaces a file keeps that file's permissions.
- A change to `--out`'s mode, owner or group is never undone, if it comes before any of a command's file operations but the last few. test/saves.py also changes an ACL.
- After generated kills, a save removes every leftover, and leaves files with similar names and other saves alone. test/saves.py also tries links and odd names.
- A kill, a power cut or a failing disk leaves the old output or the new one.

## What's checked as it runs

- A command stops if the snapshot, the image or a trace changes while it's being read. This goes by the file's size and time. Tests rewrite the file before each of a command's file operations.
- Each page that's read has to match its checksum, if the image has them.
- The program panics if the process is about to read or write a page that's still missing.
- The limit in package.stet keeps the program from writing or removing anything but `--out` and the hidden files of saves to it.
