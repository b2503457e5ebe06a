# Reviews

## 2027-01-07, of c8d6e80 (after `--fill-gaps`)

**No bug found.**

### What I tried
- 4,000 random packs and restores, of up to 520 pages and with every option, against a Python model of NOTES.md's rules. The stored order, both reports' counts and times, and the saved memory all matched. So do the given cases and README.md's examples.
- Odd sizes, times and trace text, an empty snapshot, pipes, the operands swapped, and `--out` as an input by way of links.
- An image that's cut short, has one changed byte (3,174 tries), or is rewritten, replaced or removed during a restore. Three packs to one name at once, and a pack that's killed.
- Packing 64 GiB with half a million gaps (26 s), restoring 4 GiB with a million events (3 s), 5,000 traces, and a line of 256 MiB. A snapshot of 16 TiB is refused. I didn't try one just below that.

### For the owner to decide
Each of these is deliberate, or is a gap that README.md or NOTES.md names. I saw each, and the command exited with 0.

1. **`--fill-gaps` can do nothing, and not say why.** This is NOTES.md's open question. On a 24 MiB heap learned from three starts, `--fill-gaps 64K` filled none of its 365 gaps, because the needed pages used all of the default budget. The report is then that of a batch with no small gaps. With `--budget 32M`, all were filled. If only some fit, the report doesn't mention the rest either. The ticket fills every such gap, but SPEC.md keeps the batch within its budget.
2. **A gap's unneeded pages can take the room of needed ones.** Three starts read pages 0, 4, 6, 8 and 10. Two of them also read page 1, and one reads 5, 7 and 9. With `--min-starts 3 --budget 32K`, `--fill-gaps 4K` adds 5, 7 and 9, for a coverage of 90%. `--fill-gaps 12K` adds 1, 2 and 3 instead, for 85%, though no start needed 2 or 3. That follows NOTES.md's ranking of gaps, but its rule 3 says that no page is left out for one that fewer starts needed. Either rule 3 needs an exception, or the ranking should change.
3. **`pack` takes a broken image for a snapshot.** Change byte 25 of an image, or cut off its last page, and `restore` refuses it. But `pack` accepts it without a warning, and the new image restores the old one's header and shuffled pages as the process's memory. Someone who tries to mend an image by packing it again gets wrong memory with good checksums.
4. **A trace that's cut short is accepted.** `0 write 0 aabbccdd`, cut after `aabb`, saves a memory with half of the write. A pipe whose writer died before its first line counts as a start that needed nothing, so `pack` can replace a good image with one whose batch is empty.

The owner has already settled these, or README.md lists them as limits:
- A snapshot that's written through `mmap` during a pack gave an image whose first and last pages were from different moments.
- A page that's altered so as to keep its CRC is accepted. So is a flipped bit in an image without checksums, with the usual warning.
- `restore` took 4.1 GiB of memory for a snapshot of 4 GiB, without `--out`.
- A killed `pack` left a hidden file of 1.4 GiB, until the next save to that name.

## 2027-01-07, of ce5215c (a second look, where the first didn't)

**Two small bugs, both in saving `--out`.** I found no wrong memory, batch or report. The four questions above are still open.

### Bugs
Both begin with `truncate -s 2G snap; echo '0 read 0 1' > t`. On a faster disk, use a larger snapshot, so that the commands overlap.

1. **A killed command's hidden file outlasts later saves, if another save to that name was under way.** A retry that's started too soon and then stopped is enough.

       ./lazy-restore pack snap t --out img & sleep 0.2
       timeout 0.3 ./lazy-restore pack snap t --out img; wait
       ./lazy-restore pack snap t --out img
       ls -A

   - **Right:** no hidden file is left. NOTES.md says of a killed command's file that "the next save to that name removes it".
   - **Seen:** the last pack exited with 0, and `.img.2b9cee192bd27584-2.saving~` was still there. In one run it had 448 MiB, and outlasted three more saves. Killing four packs at once left three such files after the next save. `restore --out` does the same, and its leftover was the first 48 MiB of the process's memory. So disk space stays used, and a copy of that memory stays after the user removes the output. The leftovers' mode was 600.

2. **An output that's made private during a save becomes readable by everyone again.**

       ./lazy-restore pack snap t --out img; chmod 644 img
       ./lazy-restore pack snap t --out img & sleep 0.3
       chmod 600 img; wait
       ls -l img

   - **Right:** mode 600, which the file had when it was replaced. NOTES.md says that an output "that replaces a file keeps that file's permissions".
   - **Seen:** mode 644, with exit code 0 and no warning, so other users can read the new image's memory. `restore --out` does the same. It takes a `chmod` while the save is running, but a large one runs for a minute or more.

### What I tried
- 275 random packs and restores of 511 to 33,000 pages, against a new Python model, with strided and descending traces, and reads longer than the replay's buffer. In 63, the tables took more than a page. The stored order, the restore's times and counts, and the saved memory all matched.
- The same inputs through builds from before the checksums (3b04757), `--warm` (2fcc5da) and `--fill-gaps` (2a2ba84). Their images restore to the same report and memory, and are refused as snapshots. The last two builds' images are today's, byte for byte.
- 4,000 forged tables with good CRCs, with huge numbers, repeats, overlaps and junk. Each was refused or gave the right memory, and none caused a panic.
- `--out` as a folder, a pipe, a dangling or looping link, a hard link, another user's file, and a name that's 255 bytes long or isn't UTF-8. A write that fails part way, closed standard streams, UTF-16 and zero-filled traces, and repeated options.
- Inputs that might be slow: one huge gap among 100,000 small ones, a shuffled warm list of 1 GiB, and a line of 128 MiB before three million short ones. Each took under 3 s. Releasing the same 1 GiB 10,000 times took 13 s to restore.

### Noticed, but not bugs
- `pack` took 1.6 GiB of memory and 99 s for a snapshot of 256 GiB, with `--out /dev/null`. At that rate, one just below 16 TiB would need over 100 GiB. README.md's limits mention only `restore`'s memory.
- One pipe that's named twice counts as two starts, and the second needs nothing. So with `--min-starts 2` the batch is empty. That's another way into question 4 above.
