# Notes

## Open questions
None.

## What must always hold
1. A page that arrives in the background never overwrites one that my process has changed or released.
2. When my process waits for a page, that page is read before any queued background read.
3. The opening batch fits my budget, and no page is left out of it for one that fewer starts needed, or while there's room.
4. Every page comes back at its own address: my process reads, and ends up with, the same bytes as if everything had been loaded first.
5. An image with a damaged table is refused, and a pack that fails leaves my files as they were.
6. Whichever one byte of an image with checksums is changed, `restore` either refuses it or gives exactly the right report and memory.
7. An undamaged image, with or without checksums, is never refused as damaged, and both kinds give the same report and memory.

## Other rules
- A start needs a page if it reads or writes it before releasing it. It counts once, however often it does.
- A trace that's named twice is two starts.
- While the budget has room, one start is enough to put a page in the batch, unless `--min-starts` asks for more.
- Among pages that as many starts needed, lower addresses go in the batch first.
- The budget counts only pages, and not the header or the table. It and `--read-size` are rounded down to whole pages.
- Sizes are powers of 1,024, so 1K and 1KB are both 1,024 bytes.
- The process has one thread, and the storage does one read at a time. A read takes the latency, plus its size over the bandwidth.
- The header, the table and the batch are one read. So is loading everything first, which pays for no header or table.
- The process resumes only when the whole batch has arrived, and that time counts as waiting.
- A fault waits for a read that has begun.
- A fault fetches one page. A write to a missing page faults even if it covers the whole page, and a release never does.
- Background reads go through the image in order. Each begins at a missing page, and any page in it that isn't missing when it arrives is dropped and counted as late.
- The process answers at its trace's last event. The background reads then go on until no page is missing.
- A trace's times can't go back, and its sizes can't be zero or reach past the snapshot. The first bad line stops the command, and nothing is written.
- A snapshot has to be a regular file of whole pages, and smaller than 16 TiB. It can't be an image, with or without checksums. To get an image's snapshot back, restore it with an empty trace and `--out`.
- If the snapshot changes size while the traces are read, or is rewritten while it's copied, or the image is rewritten during a replay, or a trace changes while it's read, the command stops and nothing is written. That goes by the file's size and time. To use a trace that's still being recorded, pipe it in. Replacing a file by a rename, as `pack` does, is harmless.
- Every page that's read from an image is checked before the process can see it, even one that's then dropped as late. A released page that's never read isn't checked.
- A page is bad if it isn't the one that was packed for its address. The first bad page that's read stops `restore`, with exit code 1, no report and `--out` as it was. If the image's size or time has changed, the exit code is 2 instead.
- Damage to the checksums is refused as a damaged table is, before any page is read. So a copy whose end is missing or zeros gets no page's address in its message.
- Checksums make an image at most 0.2% and one page larger.
- `--out` replaces a file that's already there, unless that's one of the inputs.
- A new image or saved memory can be read only by its owner, as a core dump can. One that replaces a file keeps that file's permissions.
- The report is printed after `--out` is saved, so the new file stays if only the printing fails.
- A command that's killed can leave a hidden, partial file beside `--out`. The next save to that name removes it.
- A trace's lines end in LF or CR LF, and the last needs neither. So a trace that was cut short is accepted if its last line still makes sense.
- A CR makes its line a bad one, even in a comment, unless it comes just before an LF or is the trace's last byte. Lines are counted by LFs.
