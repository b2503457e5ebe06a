# lazy-restore

Starts a saved process before its memory has loaded. `pack` learns from traces of earlier starts which pages are needed most often, and moves them into one opening batch at the front of an image. `restore` replays a start against that image while the other pages arrive on demand or in the background, and compares the waiting with loading everything first.

The bytes are really moved, but the process and the storage's timing are simulated, so a report is the same on any machine.

## Try it

    stet build -o lazy-restore
    head -c 256M /dev/urandom > snapshot
    ./lazy-restore pack snapshot example/earlier-*.trace --budget 5M --out image
    ./lazy-restore restore image example/new.trace

That prints:

    snapshot       65,536 pages (256 MiB)
    needed         1,612 pages (6.3 MiB), over 3 starts
    opening batch  1,280 pages (5 MiB), with a table of 25 B
    coverage       91.2% of what those starts needed

                       load first        lazy
    wait to resume     512.100 ms   10.108 ms
    wait on faults       0.000 ms    0.847 ms
    total wait         512.100 ms   10.955 ms
    first answer at    515.900 ms   14.755 ms
    last read ends at  512.100 ms  707.955 ms

    The lazy restore saved 501.145 ms, or 97.8% of the wait.
    faults: 6, and the longest took 0.308 ms
    late pages dropped: 6
    checksum of the bytes that the process read: (it depends on the snapshot)

To see what the learning is worth, pack with `--budget 0`. The same start then has 1,095 faults, and waits 118.713 ms.

| Command | Option | Default | Meaning |
|-|-|-|-|
| `pack` | `--out IMAGE` | required | Where to write the image |
| | `--budget SIZE` | 16M | The most memory to put in the opening batch |
| | `--min-starts N` | 1 | Leave out pages that fewer starts needed |
| `restore` | `--out MEMORY` | | Save the process's memory, once all of it has loaded |
| | `--latency TIME` | 100us | The storage's delay for each read |
| | `--bandwidth SIZE` | 500M | How much the storage reads in a second |
| | `--read-size SIZE` | 128K | The most that one background read fetches |

The exit code is 1 for a bad snapshot, trace or image, and 2 for a bad command line or a file that can't be read or written.

## Files

A **snapshot** is a plain dump of memory from address 0, in pages of 4,096 bytes.

A **trace** is one start, from when the process resumes until it answers its first request. Each line begins with the microseconds that the process has run for, leaving out any wait for memory. Numbers are decimal, or hex after `0x`.

    0    read    0x400000  8192      # an address and a size
    300  write   0x2000040 01ff      # an address and the bytes, in hex
    900  release 0x100000  0x200000  # whole pages, which then read as zeros

An **image** has a header, the table, the batch and then the other pages. src/image.stet has the format. The header and the table have a checksum, but the pages don't.

On 2 GiB and eight traces of half a million lines each, `pack` took 1.5 s and 13 MiB of memory, which is as quick as copying and syncing the file. `restore` took 0.9 s, and as much memory as the snapshot.

## What's proved

- A page that arrives never alters one that the process already has, has changed or has released.
- From when a fault begins until its page is there, nothing is read but that page and the read that was already in progress, however long the background queue is.
- Given how many starts needed each page and how many pages there's room for, the batch fits, and has no page below `--min-starts`. No other page is left out while there's room, or for one that fewer starts needed.
- Every page has its own slot in the image's layout, which leads back to its address, and the batch has the first slots.
- No line of a trace and no address table can crash the code that parses it.

## What's only tested

- Counting the starts that needed each page, and turning the budget into pages.
- That the bytes survive the trip through the image and its table, so that the process reads, and ends up with, what it would if everything had been loaded first. This is compared with a flat memory on generated starts, and with Python on 256 MiB.
- The order of the reads and the times in the report, including that a fault wins a tie with a background read. These are compared with a plain model that moves a microsecond at a time.
- That a damaged header or table is refused, and that a kill, a power cut or a failing disk leaves the old output or the new one.
