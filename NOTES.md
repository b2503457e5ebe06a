# Notes

## What must always hold
1. A page that arrives in the background never overwrites one that my process has changed or released.
2. When my process waits for a page, that page is read before any queued background read.
3. The opening batch fits my budget, even with its gaps filled. No page that meets `--min-starts` is left out of it for one that fewer starts needed, or while there's room.
4. Every page comes back at its own address: with any options, my process reads, and ends up with, the same bytes as if everything had been loaded first.
5. An image with a damaged table is refused, and a pack that's refused or fails leaves my files as they were.
6. Whichever one byte of an image with checksums is changed, `restore` either refuses it or gives exactly the right report and memory.
7. An undamaged image of any kind is never refused as damaged, and gives the same report and memory with or without checksums.
8. However large the read-ahead, a fault waits at most for the read that had begun and a read of one page.
9. The warm list fits its size, and no page is left out while there's room, or left out or stored later for one that ranks below it.
10. No gap is filled in part, and none that's larger than `--fill-gaps` is filled at all.
11. No file that begins as an image does is ever packed.
12. Clearing leftovers never removes a file of mine or spoils another save.
13. Every gap of at most `--fill-gaps` is reported once, as filled or unfilled.

## Other rules
- A start needs a page if it reads or writes it before releasing it. It counts once, however often it does.
- A trace that's named twice is two starts.
- `pack` refuses a trace of zero bytes, and so a pipe that it has already read, though a named pipe waits for another writer. One of only comments, blank lines or a byte-order mark is a start. `restore` takes an empty trace.
- While the budget has room, one start is enough to put a page in the batch, unless `--min-starts` asks for more.
- Among pages that as many starts needed, lower addresses go in the batch first.
- A gap is a run of pages that the batch leaves out, with a page of the batch just before it and another just after it. One of at most `--fill-gaps` goes in the batch if the budget has room for all of it, whatever `--min-starts` is. It never takes the place of a page that would be in the batch without `--fill-gaps`. A page below `--min-starts` that isn't in a filled gap stays out, even if more starts needed it than a filled gap's pages, since it's left out by that option and not for them.
- If the spare room won't hold all of those gaps, they rank by how many starts needed their most needed page, then their least needed page, and then by the lower address. One that doesn't fit is passed over, and the next is tried.
- A filled gap's pages are like the batch's others, so they aren't in the warm list. The report's `opening batch` and `coverage` lines count them, and its `needed` line doesn't change. It has a `gaps filled` line only if one was, and a `gaps unfilled` line only if one of at most `--fill-gaps` stayed open.
- The warm list takes pages that some start needed and that aren't in the batch, whatever `--budget` and `--min-starts` are. Those that more starts needed rank first, then those with the earliest need in any of those starts, and then the lower addresses. A use of a page that the start has released isn't a need, however early it is.
- An image stores the batch in address order, the warm list in ranked order, and the other pages in address order. An empty list gives the same image and report as no `--warm`.
- The list's table takes at most 10 bytes for each run of neighboring pages. A run is pages that follow each other in the list, and whose addresses go up, or down, a page at a time. The report's table size is the batch's alone.
- An image with a list has checksums. It's refused as damaged if the list names a page twice, in the batch or past the end.
- The budget and `--warm` count only pages, and not the header or the tables. They, `--fill-gaps`, `--read-size` and `--read-ahead` are rounded down to whole pages.
- Sizes are powers of 1,024, so 1K and 1KB are both 1,024 bytes.
- The process has one thread, and the storage does one read at a time. A read takes the latency, plus its size over the bandwidth.
- The header and both tables, padded to whole pages together, are one read with the batch. So is loading everything first, which pays for no header or table.
- The process resumes only when the whole batch has arrived, and that time counts as waiting. It doesn't wait for the warm list's pages.
- A fault waits for a read that has begun, and starts no read of its own if that brings its page. It still counts as a fault.
- A fault's read fetches its page, and up to `--read-ahead` of those that follow it in the image. It stops before the first that isn't missing when the read begins, and pays the latency once.
- The fault's page arrives when a read of it alone would end. The others arrive together when the whole read ends, and until then the storage does nothing else. A page that arrives just as it's used causes no fault.
- If `--read-ahead` is at least a page, the report counts the extra pages, even late ones, and those of them that this start needed.
- A write to a missing page faults even if it covers the whole page, and a release never does.
- Background reads go through the image in order. Each begins at a missing page, and may run past the warm list's end.
- Any page, even one that was read ahead, is dropped and counted as late if it isn't missing when it arrives.
- The process answers at its trace's last event. The background reads then go on until no page is missing.
- A trace's times can't go back, and its sizes can't be zero or reach past the snapshot. The first bad line stops the command, and nothing is written.
- A snapshot has to be a regular file of whole pages, and smaller than 16 TiB. It can't begin with `LAZYIMG1`, `LAZYIMG2` or `LAZYWARM`, whatever follows. To get an image's snapshot back, restore it with an empty trace and `--out`.
- If the snapshot changes size or becomes an image while the traces are read, or is rewritten while it's copied, or the image is rewritten during a replay, or a trace changes while it's read, the command stops and nothing is written. That goes by the file's size and time. To use a trace that's still being recorded, pipe it in. Replacing a file by a rename, as `pack` does, is harmless.
- Every page that's read from an image is checked before the process can see it, even one that's then dropped as late. A released page that's never read isn't checked.
- A page is bad if it isn't the one that was packed for its address. The first bad page that's read stops `restore`, with exit code 1, no report and `--out` as it was. If the image's size or time has changed, the exit code is 2 instead.
- Damage to the checksums is refused as a damaged table is, before any page is read. So a copy whose end is missing or zeros gets no page's address in its message.
- Checksums make an image at most 0.2% and one page larger.
- `--out` replaces a file that's already there, unless that's one of the inputs.
- A new image or saved memory can be read only by its owner, as a core dump can. One that replaces a file keeps that file's permissions, which are its mode, owner, group and ACL.
- If those permissions change during the save, the command exits with 2 and leaves the old file. So it does if a file appears at `--out` meanwhile, unless that's the user's own with mode 600, as another save would make it. If the old file is removed meanwhile, the new one has the permissions that it began with.
- The report is printed after `--out` is saved, so the new file stays if only the printing fails.
- A command that's killed can leave a hidden, partial file beside `--out`. A save that succeeds removes all of that name's leftovers from commands that were killed before it began, and no other name's. If `--out` is a link, they're beside the file that it leads to. One that can't be removed stays, and the save still succeeds.
- A trace's lines end in LF or CR LF, and the last needs neither. So a trace that was cut short is accepted if its last line still makes sense.
- A CR makes its line a bad one, even in a comment, unless it comes just before an LF or is the trace's last byte. Lines are counted by LFs.
