# Notes

## What must always hold
1. A page that arrives in the background never overwrites one that my process has changed or released.
2. When my process waits for a page, that page is read before any queued background read. However large the read-ahead, it waits at most for the read that had begun and a read of one page.
3. Every page comes back at its own address: with any options, my process reads, and ends up with, the same bytes as if everything had been loaded first.
4. The opening batch fits my budget, even with its gaps filled. No page that meets `--min-starts` is left out of it for one that fewer starts needed, or while there's room.
5. Every gap of at most `--fill-gaps` is filled whole or not at all, and is reported once, as filled or unfilled. No larger gap is filled.
6. The warm list fits its size, and no page is left out while there's room, or left out or stored later for one that ranks below it.
7. An image with a damaged table is refused. Whichever one byte of an image with checksums is changed, `restore` either refuses it or gives exactly the right report and memory.
8. An undamaged image of any kind is never refused as damaged, and gives the same report and memory with or without checksums.
9. No file that begins as an image does is ever packed.
10. A pack that's refused or fails leaves my files as they were. Clearing leftovers never removes a file of mine or spoils another save.

## Other rules
These are the ones that neither SPEC.md nor README.md gives.

**Inputs**
- Sizes are powers of 1,024, so 1K and 1KB are both 1,024 bytes. `--budget`, `--warm`, `--fill-gaps`, `--read-size` and `--read-ahead` are rounded down to whole pages, and the first two don't count the header or the tables.
- A snapshot has to be a regular file of whole pages, and smaller than 16 TiB.
- A trace's times can't go back, and its sizes can't be zero or reach past the snapshot. The first bad line stops the command, and nothing is written.
- A trace's lines end in LF or CR LF, and the last needs neither. Any other CR makes its line a bad one, even in a comment, unless it's the trace's last byte. Lines are counted by LFs.
- A trace of only comments, blank lines or a byte-order mark is a start. One that's named twice is two starts, but a pipe that `pack` has already read is refused as empty, and a named pipe waits for another writer.
- If an input changes while it's being read, nothing is written. That includes a snapshot that changes size or becomes an image while the traces are read. Replacing a file by a rename, as `pack` does, is harmless, and a trace that's still being recorded can be piped in.

**Packing**
- A page below `--min-starts` that isn't in a filled gap stays out, even if more starts needed it than a filled gap's pages, since it's left out by that option and not for them.
- If the spare room won't hold all of the small gaps, they rank by how many starts needed their most needed page, then their least needed page, and then by the lower address. One that doesn't fit is passed over, and the next is tried.
- `--budget` and `--min-starts` don't limit the warm list. Among pages that as many starts needed, it ranks them by their earliest need in any of those starts, and then by the lower address.
- An image stores the batch in address order, and the report's table size is the batch's alone. A run in the list's table is pages that follow each other in the list, and whose addresses go up, or down, a page at a time.
- Checksums make an image at most 0.2% and one page larger.

**Restoring**
- The process has one thread, and the storage does one read at a time. A read takes the latency, plus its size over the bandwidth.
- The header and both tables, padded to whole pages together, are one read with the batch, and that time counts as waiting. Loading everything first is one read too, which pays for no header or table.
- A write to a missing page faults even if it covers the whole page. A release never does, and nor does a page that arrives just as it's used. A fault whose page is in the read that has begun starts no read of its own, but still counts.
- A fault's read stops before the first page that isn't missing when that read begins. The fault's own page arrives when a read of it alone would end.
- If `--read-ahead` is at least a page, the report counts the extra pages, even late ones, and those of them that this start needed.
- Background reads go through the image in order. Each begins at a missing page, and may run past the warm list's end. They go on after the process has answered, at its trace's last event.
- Any page, even one that was read ahead, is dropped and counted as late if it isn't missing when it arrives. It's checked all the same, but a released page that's never read isn't.
- A bad page leaves no report, and `--out` as it was. If the image's size or time has changed, the exit code is 2 and not 1.
- Damage to the checksums is refused as a damaged table is, before any page is read. So a copy whose end is missing or zeros gets no page's address in its message.

**Saving**
- `--out` replaces a file that's already there, unless that's one of the inputs. The report is printed afterward, so the new file stays if only the printing fails.
- A new output can be read only by its owner, as a core dump can. The permissions that a replaced file passes on are its mode, owner, group and ACL.
- If those change during the save, the old file stays. A file that appears at `--out` meanwhile counts as such a change, unless it's the user's own with mode 600, as another save would make it. If the old file is removed meanwhile, the new one has the permissions that it began with.
- A save that succeeds removes all of its name's leftovers from commands that were killed before it began, and no other name's. If `--out` is a link, they're beside the file that it leads to. One that can't be removed doesn't stop the save.
