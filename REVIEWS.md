# Reviews

## 2027-01-07, of c8d6e80 (after `--fill-gaps`)

**No bug found.**

### What I tried
- 4,000 random packs and restores, of up to 520 pages and with every option, against a Python model of NOTES.md's rules. The stored order, both reports' counts and times, and the saved memory all matched. So do the given cases and README.md's examples.
- Odd sizes, times and trace text, an empty snapshot, pipes, the operands swapped, and `--out` as an input by way of links.
- An image that's cut short, has one changed byte (3,174 tries), or is rewritten, replaced or removed during a restore. Three packs to one name at once, and a pack that's killed.
- Packing 64 GiB with half a million gaps (26 s), restoring 4 GiB with a million events (3 s), 5,000 traces, and a line of 256 MiB. A snapshot of 16 TiB is refused. I didn't try one just below that.

### For the owner to decide
Each of these is deliberate, or is a gap that README.md or NOTES.md names. I saw each, and the command exited with 0.

1. **`--fill-gaps` can do nothing, and not say why.** This is NOTES.md's open question. On a 24 MiB heap learned from three starts, `--fill-gaps 64K` filled none of its 365 gaps, because the needed pages used all of the default budget. The report is then that of a batch with no small gaps. With `--budget 32M`, all were filled. If only some fit, the report doesn't mention the rest either. The ticket fills every such gap, but SPEC.md keeps the batch within its budget.
2. **A gap's unneeded pages can take the room of needed ones.** Three starts read pages 0, 4, 6, 8 and 10. Two of them also read page 1, and one reads 5, 7 and 9. With `--min-starts 3 --budget 32K`, `--fill-gaps 4K` adds 5, 7 and 9, for a coverage of 90%. `--fill-gaps 12K` adds 1, 2 and 3 instead, for 85%, though no start needed 2 or 3. That follows NOTES.md's ranking of gaps, but its rule 3 says that no page is left out for one that fewer starts needed. Either rule 3 needs an exception, or the ranking should change.
3. **`pack` takes a broken image for a snapshot.** Change byte 25 of an image, or cut off its last page, and `restore` refuses it. But `pack` accepts it without a warning, and the new image restores the old one's header and shuffled pages as the process's memory. Someone who tries to mend an image by packing it again gets wrong memory with good checksums.
4. **A trace that's cut short is accepted.** `0 write 0 aabbccdd`, cut after `aabb`, saves a memory with half of the write. A pipe whose writer died before its first line counts as a start that needed nothing, so `pack` can replace a good image with one whose batch is empty.

The owner has already settled these, or README.md lists them as limits:
- A snapshot that's written through `mmap` during a pack gave an image whose first and last pages were from different moments.
- A page that's altered so as to keep its CRC is accepted. So is a flipped bit in an image without checksums, with the usual warning.
- `restore` took 4.1 GiB of memory for a snapshot of 4 GiB, without `--out`.
- A killed `pack` left a hidden file of 1.4 GiB, until the next save to that name.
