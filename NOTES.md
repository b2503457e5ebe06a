# Notes

## Open questions
- **Does a page that only a few starts need belong in the batch?** The spec speaks of "the pages that most starts touch", and also of "the most frequently needed pages that fit its budget". The second decides: while there's room, one start is enough. `--min-starts` asks for more.
- **May the process run while the opening batch is on its way?** The spec doesn't say. It doesn't: it resumes when the batch has arrived, and that time counts as waiting.
- **Can a fault interrupt a read that has begun?** The spec only puts it ahead of *queued* reads, so it waits for the one in progress.

## What must always hold
1. A page that arrives in the background never overwrites one that my process has changed or released.
2. When my process waits for a page, that page is read before any queued background read.
3. The opening batch fits my budget, and no page is left out of it for one that fewer starts needed, or while there's room.
4. Every page comes back at its own address: my process reads, and ends up with, the same bytes as if everything had been loaded first.
5. An image with a damaged table is refused, and a pack that fails leaves my files as they were.
