# lazy-restore

Starts a saved process before its memory has loaded. `pack` learns from traces of earlier starts which pages are needed most often, and moves them into one opening batch at the front of an image. `restore` replays a start against that image while the other pages arrive on demand or in the background, and compares the waiting with loading everything first.

The bytes are really moved, but the process and the storage's timing are simulated, so a report is the same on any machine.

## Try it

    stet build -o lazy-restore
    head -c 256M /dev/urandom > snapshot
    ./lazy-restore pack snapshot example/earlier-*.trace --budget 5M --out image
    ./lazy-restore restore image example/new.trace

That prints:

    snapshot       65,536 pages (256 MiB)
    needed         1,612 pages (6.3 MiB), over 3 starts
    opening batch  1,280 pages (5 MiB), with a table of 25 B
    coverage       91.2% of what those starts needed

                       load first        lazy
    wait to resume     512.100 ms   10.108 ms
    wait on faults       0.000 ms    0.847 ms
    total wait         512.100 ms   10.955 ms
    first answer at    515.900 ms   14.755 ms
    last read ends at  512.100 ms  707.955 ms

    The lazy restore saved 501.145 ms, or 97.8% of the wait.
    faults: 6, and the longest took 0.308 ms
    late pages dropped: 6
    checksum of the bytes that the process read: (it depends on the snapshot)

To see what the learning is worth, pack with `--budget 0`. The same start then has 1,095 faults, and waits 118.713 ms.

## When a start runs past the batch

Two options help, and each works without the other:

- `pack --warm SIZE` stores a **warm list** right after the batch, so the background reads fetch it first. It has the pages that earlier starts needed and the batch left out: first those that more starts needed, and then those that were needed earlier. The process waits for the list's table, but not for its pages.
- `restore --read-ahead SIZE` has a fault also fetch the missing pages that follow its own in the image, for one latency. The process goes on as soon as its own page is there.

With a batch of only 1 MiB, most of the example's start is outside it:

    ./lazy-restore pack snapshot example/earlier-*.trace --budget 1M --warm 8M --out image
    ./lazy-restore restore image example/new.trace --read-ahead 128K

Each report gains a line:

    warm list      1,356 pages (5.3 MiB), which brings that to 100.0%
    pages read ahead: 704, and the start needed 657

| `--budget` | `--warm` | `--read-ahead` | Faults | Total wait |
|-|-|-|-:|-:|
| 1M | | | 839 | 93.113 ms |
| 1M | 8M | | 681 | 75.863 ms |
| 1M | | 128K | 55 | 12.481 ms |
| 1M | 8M | 128K | 45 | 10.530 ms |
| 5M | | | 6 | 10.955 ms |
| 5M | 8M | | 6 | 10.955 ms |
| 5M | | 32K | 2 | 10.478 ms |
| 5M | | 1M | 2 | 12.416 ms |

With 5M, the start only lacks a product that no earlier start needed, so the list can't help. Reading too far ahead costs time, as the last row shows, because the next fault has to wait for that read.

## When the batch has small gaps

A few starts never touch quite every page of a busy heap, so the batch has gaps, and the next start faults in them. A **gap** is a run of pages that the batch leaves out, with a page of the batch just before it and another just after it.

`pack --fill-gaps SIZE` puts each gap of at most SIZE in the batch too, whether or not any start needed its pages. They're then like the batch's others, so the report's `opening batch` and `coverage` count them, and they aren't in the warm list. If any gap was filled, the report gains a line:

    opening batch  7 pages (28 KiB), with a table of 4 B
    gaps filled    2, with 3 pages (12 KiB)

**The batch still fits `--budget`.** Gaps only get the room that's spare, so if the needed pages use it all, none is filled until you raise it. A gap is filled whole or not at all. If there's room for only some, those with the most needed pages go first, and then those at lower addresses. The report counts the gaps of at most SIZE that stay open:

    gaps unfilled  2, with 3 pages (12 KiB), for lack of budget

## Options

| Command | Option | Default | Meaning |
|-|-|-|-|
| `pack` | `--out IMAGE` | required | Where to write the image |
| | `--budget SIZE` | 16M | The most memory to put in the opening batch |
| | `--min-starts N` | 1 | Leave out pages that fewer starts needed, unless they're in a filled gap |
| | `--fill-gaps SIZE` | 0 | The largest gap to fill, while the budget has room |
| | `--warm SIZE` | 0 | The most memory to put in the warm list |
| `restore` | `--out MEMORY` | | Save the process's memory, once all of it has loaded |
| | `--latency TIME` | 100us | The storage's delay for each read |
| | `--bandwidth SIZE` | 500M | How much the storage reads in a second |
| | `--read-size SIZE` | 128K | The most that one background read fetches |
| | `--read-ahead SIZE` | 0 | The most that a fault fetches after its own page |

The exit code is 1 for a bad snapshot, trace or image, and 2 for a bad command line, a file that can't be read or written, an input that changes while it's being read, or an `--out` whose permissions change while it's being saved. It's 101 if the report can't be printed.

## Files

A **snapshot** is a plain dump of memory from address 0, in pages of 4,096 bytes.

A **trace** is one start, from when the process resumes until it answers its first request. Each line begins with the microseconds that the process has run for, leaving out any wait for memory. Numbers are decimal, or hex after `0x`.

    0    read    0x400000  8192      # an address and a size
    300  write   0x2000040 01ff      # an address and the bytes, in hex
    900  release 0x100000  0x200000  # whole pages, which then read as zeros

An **image** has a header, the batch's table and any warm list's, the batch, the list, the other pages and then a checksum of 8 bytes for each page. src/image.stet has the format. `restore` checks each page that it reads, and stops at the first bad one:

    lazy-restore: image: the page at 0x3000 is damaged

That's the page's address in memory. The checksums don't count toward the table or the budget, and take no simulated time, so neither report shows them.

An image that was packed before there were checksums still restores, with a line on standard error that says its pages are unchecked. To give it checksums, restore it with an empty trace and `--out`, and pack that.

On 2 GiB and eight traces of half a million lines each, `pack` took 1.3 s and 21 MiB of memory, with or without a warm list. `restore` with `--out` took about 2 s, and as much memory as the snapshot. Most of that time was the system's.

## Limits

- `pack`'s memory grows with the snapshot. It was 214 MiB for 32 GiB.
- `restore` may need as much memory as the snapshot, even without `--out`.
- `pack` knows an image by its first eight bytes, which are `LAZYIMG1`, `LAZYIMG2` or `LAZYWARM`. So real memory that begins so can't be packed, and an image that has lost those bytes isn't recognized.
- `pack` refuses a trace of zero bytes, as from a pipe whose writer died at once. A trace that's cut short anywhere else may go unnoticed.
- A change to a snapshot or a trace while it's being read may go unnoticed if it keeps the file's size and time, as `cp -p` or a write through `mmap` can. So may one to an image without checksums.
- A save looks at the old file's permissions once the new one is written and synced, and then renames it. A change in those last moments can still be missed, and is then undone. So can a change to the ACL of a file that you can't read.
- A command that's killed can leave a hidden file beside `--out`, such as `.image.KEY.saving~`, with part of the memory in it. The next save to that name removes it, unless you can't list the folder or write to that file, or the disk has no locks.
- The checksums are CRCs, which catch accidents. Someone who can write to an image can forge them.

## What's proved

Unless they say otherwise, these are about a command that succeeds, and a file that doesn't change while it's read. They don't rule out a panic, an endless loop or running out of memory.

They cover the logic, and not what goes in and out of it. So it's only tested that good input succeeds, that the options and all of a trace's events are read correctly, and that the right bytes reach `--out` and the right numbers reach the reports.

**Packing**
- A page counts once for each start that read or wrote it before releasing it.
- The batch fits `--budget`, even with its gaps filled.
- Before its gaps are filled, the batch has no page below `--min-starts`. No page that meets `--min-starts` is left out while there's room, or for one that fewer starts needed.
- Filling takes no page out of the batch, and adds only whole gaps of at most `--fill-gaps`. Such a gap is left open only if it's larger than the room that the budget has left. Which gaps get the room when it won't hold them all is only tested.
- Each gap of at most `--fill-gaps` is counted once, as filled or unfilled, and so are its pages. No larger gap is counted.
- The warm list fits `--warm`, and has only pages that some start needed and that aren't in the batch. It has the highest ranked of those, in order, and as many as fit.
- An image has each page of the snapshot once: first the batch, then the list in its own order, and then the others in address order. Its tables give back that batch and list, and its checksums are those of the snapshot's pages.
- A file that begins with the eight bytes that mark an image is never packed, whatever follows, and no other file is refused for being an image.

**Reading an image or a trace**
- An undamaged image of any size and kind opens unless the system fails to read it. It has the batch and the list that it was packed with. Each page that's read from it is the snapshot's, and none is ever called damaged.
- The list that's read from an image never names a page twice, in the batch or past the end. That a table which does is refused is only tested.
- If any one byte of a good image's header, tables, checksums or padding is changed, the image is refused. If the byte is in a page, and the image has checksums, no read gives a wrong page. Wider damage is left to the checksums, which have 32 bits for the header and the tables, and 64 for the rest.
- If an image has checksums, no page gets past them unchecked, even if the file changes during the restore. That a bad page stops the command, and which address it names, is only tested.
- No line of a trace and neither of an image's tables can make the code that parses it panic. A line is held whole, though, so a huge one can use up the memory.
- A trace's line is never accepted with a CR before its last byte.

**Restoring**
- The process resumes with the whole batch and no other page. No page is missing when the memory is saved or the report is made.
- A page that arrives never alters one that the process already has, has changed or has released.
- A fault goes ahead of every queued background read, and wins a tie with one. It waits at most for the read that had already begun, and then for a read of its own page alone. That earlier read may be a long one: a background read, or the last fault's read-ahead.
- A fault reads ahead only the missing pages that come right after its own in the image. It stops at its limit, the image's end or the first page that isn't missing. That they then arrive together when the read ends is only tested.
- With any batch, warm list and read-ahead, the process reads, and ends up with, the same bytes as if everything had been loaded first. That's proved for each event, provided that the replay is given the pages that it asks for. That `restore` gets those from the image is only tested.

It's only tested that reads keep to `--read-size` and `--read-ahead`, how long a read takes, and how long the report says that a fault took.

## What's only tested

- Both commands from end to end: the traces' text, the image's file, the saved memory, and the restore report's table, faults, pages read ahead, late pages and checksum. These are compared with plain versions in src/plain.tests, on generated starts of 12 pages. The plain storage moves a microsecond at a time, and also checks the order of the reads. On 256 MiB, the batch, its filled gaps, the warm list and the memory are compared with Python's.
- On generated starts, that `restore` names the first flipped, zeroed, misplaced or foreign page that it reads, and that any one changed byte gives a refusal or the right report and memory.
- On generated traces, that every event counts or the first stray CR's line is named, and that `pack` refuses an empty one.
- That a snapshot of 5 GiB packs and restores. That script, test/huge.sh, needs as much disk and memory.
- That lower addresses win a tie for the batch, which is compared with a plain sort.
- The order in which gaps get the spare room, and the numbers of gaps and pages in the `gaps filled` and `gaps unfilled` lines, which are compared with a plain version.
- On generated lists, that the warm list's table takes at most 10 bytes a run.
- By examples: the options' defaults, that an empty warm list changes nothing, that a `--fill-gaps` that fills nothing gives the same image, the time that a long table takes, the rest of both reports, the outputs' permissions, the checksums' size, the restore of an image that has none, and the refusal of bad input.
- That a change to `--out`'s mode, owner or group, before any of a command's file operations but the last few, is never undone. test/saves.py also changes an ACL.
- On generated kills, that a save removes every leftover, and leaves files with similar names and other saves alone. test/saves.py also tries links and odd names.
- That a kill, a power cut or a failing disk leaves the old output or the new one.

## What's checked as it runs

- That the snapshot, the image or a trace didn't change while it was being read. This goes by the file's size and time. Tests rewrite the file before each of a command's file operations.
- That each page that's read matches its checksum, if the image has them.
- That the process never reads or writes a page that's still missing, which would be a panic.
- That nothing is written or removed but `--out` and the hidden files of saves to it, which is the limit in package.stet.
