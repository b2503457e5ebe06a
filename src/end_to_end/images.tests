// Images that are old or damaged, or are given to `pack` in place of a snapshot.
import server/scenarios { CommandResult, read_file, read_file_bytes, run_command, write_file }
import ../helpers { lettered_snapshot, plan_from, sample_snapshot }
import ../main {
  bad_page, image_of, not_a_snapshot, pack_image, refusal, trace_of_pages, two_starts,
  with_empty_disk, with_inputs,
}
import ../plain { Ahead, SmallRead, Start, Step, model_pages }

test "an image isn't packed again as if it were a snapshot" with scenarios {
  with_inputs(two_starts, () => {
    pack_image()
    expect run_command("pack image a -o again") == refusal(1, "image: {not_a_snapshot}")
    expect read_file_bytes("again") is none
  })
}

// An image from before there were checksums, whose batch is pages 0 and 5.
fn old_image() -> List<u8> {
  var bytes = concat(["LAZYIMG1", [0x35, 0x7c, 0x75, 0x18], [6, 0, 0, 0], [4, 0, 0, 0, 0, 0, 0, 0]])
  bytes.extend([0, 1, 4, 1])
  bytes.grow_to(4096, 0)
  bytes + lettered_snapshot("afbcde")
}

test "an image without checksums restores with a warning, and isn't a snapshot" with scenarios {
  with_inputs(two_starts, () => {
    write_file("old", old_image())
    write_file("c", "0 read 0xffc 8\n3 write 0x1000 0102\n200 read 0x0 24576\n")
    expect run_command("restore old c -o memory") == CommandResult {
      stdout: """
                           load first      lazy
        wait to resume       0.147 ms  0.123 ms
        wait on faults       0.000 ms  0.108 ms
        total wait           0.147 ms  0.231 ms
        first answer at      0.347 ms  0.431 ms
        last read ends at    0.147 ms  0.355 ms

        The lazy restore saved nothing, and waited 0.084 ms longer.
        faults: 1, and the longest took 0.108 ms
        late pages dropped: 0
        checksum of the bytes that the process read: 5e9cd985

        """,
      stderr: "lazy-restore: old: this image has no checksums, so its pages are unchecked\n",
    }

    var expected = lettered_snapshot("abcdef")
    expected[0x1000..0x1002].copy_from([1, 2])
    expect read_file_bytes("memory") == expected
    expect run_command("pack old c --out image") == refusal(1, "old: {not_a_snapshot}")
  })
}

test "a broken image isn't packed as if it were memory" with scenarios {
  with_inputs(two_starts, () => {
    var damaged = old_image()
    damaged[25] = 2
    var marked = lettered_snapshot("abcd")
    marked[..8].copy_from("LAZYWARM")
    write_file("broken", each(damaged, copy old_image()[..6 * 4096], marked))
    write_file("c", "0 read 0x1000 8\n10 read 0x3000 8\n")
    write_file("image", "as it was")
    expect run_command("pack broken c --out image") == refusal(1, "broken: {not_a_snapshot}")
    expect read_file("image") == "as it was"
  })
}

test "a flipped bit in the first stored page is refused" with scenarios {
  with_inputs(two_starts, () => {
    var bytes = image_of(two_starts.snapshot, "a b --budget 8K")
    bytes[4096] ^= 1
    write_file("image", bytes)
    write_file("memory", "as it was")
    expect run_command("restore image a -o memory")
      == refusal(1, "image: the page at 0x2000 is damaged")
    expect read_file("memory") == "as it was"
  })
}

test "a damaged page stops a restore, unless it's released and never read" with scenarios {
  with_empty_disk(() => {
    var snapshot = lettered_snapshot("abcdef")
    snapshot[..8].copy_from("page 0, ")
    write_file("ends", trace_of_pages([0, 5]))
    var bytes = image_of(snapshot, "ends")
    bytes[3 * 4096 + 100] = 'Z'  // This is in page 1, which follows the head and the batch.
    write_file("image", bytes)

    write_file("use", "0 read 0x0 8\n")
    expect run_command("restore image use") == bad_page(1)
    write_file("free", "0 release 0x1000 4096\n0 read 0x0 8\n")
    expect run_command("restore image free --bandwidth 4096000 --read-size 4K") == CommandResult {
      stdout: """
                           load first      lazy
        wait to resume       6.100 ms  3.100 ms
        wait on faults       0.000 ms  0.000 ms
        total wait           6.100 ms  3.100 ms
        first answer at      6.100 ms  3.100 ms
        last read ends at    6.100 ms  6.400 ms

        The lazy restore saved 3.000 ms, or 49.1% of the wait.
        faults: 0, and the longest took 0.000 ms
        late pages dropped: 0
        checksum of the bytes that the process read: 03ce5f19

        """,
    }
  })
}

const bad_table = "image: the image's header or table is damaged"

test "a half-finished copy of an image is refused" with scenarios {
  with_inputs(two_starts, () => {
    var bytes = image_of(two_starts.snapshot, "a b --budget 8K")
    half = bytes.size / 2
    bytes[half..].fill(0)
    write_file("image", bytes)
    expect run_command("restore image a -o memory") == refusal(1, bad_table)
    expect read_file_bytes("memory") is none
  })
}

// Returns the image of a snapshot of the model's size, with the given batch and list.
fn model_image(snapshot: [u8], in_batch: [Bool], warm: [Int]) -> List<u8> {
  batch_pages = List.filled_by(model_pages, page => page).filter(page => in_batch[page])
  write_file("common", trace_of_pages(batch_pages))
  write_file("rare", trace_of_pages(warm))
  image_of(snapshot, "common common rare --min-starts 2 --warm 1M")
}

type Picks = List<u8> where it.size <= 6

fn warm_from(in_batch: [Bool], picks: [u8]) -> List<Int> {
  plan_from(in_batch, picks).warm.map(page => Int(page))
}

// Replays a start against these bytes on the model's storage, and returns what's in --out too.
fn restore_model(
  image: [u8],
  steps: [Step],
  read_pages: Int,
  ahead: Int,
) -> (CommandResult, List<u8>?) {
  write_file("image", image)
  write_file("new", plain.trace_of(steps))
  write_file("memory", "as it was")
  storage = "--latency 10us --bandwidth 4096000000 --read-size {read_pages * 4096}"
  ended = run_command("restore image new -o memory {storage} --read-ahead {ahead * 4096}")
  (ended, read_file_bytes("memory"))
}

type Slot = plain.ModelPage
type Flip = u8 where it != 0
type Harm = flip(Slot, plain.Offset, Flip) | zero(Slot) | copy_over(Slot, Slot) | foreign(Slot)
type Harms = List<Harm> where 1 <= it.size <= 3

fn stored_page(image: [u8], slot: Size) -> [u8] { image[(1 + slot) * 4096..][..4096] }

test "the first bad page that's read is named, and one that's never read does no harm" (
  in_batch: [Bool; model_pages],
  picks: Picks,
  steps: Start,
  read_pages: SmallRead,
  ahead: Ahead,
  harms: Harms,
) with scenarios {
  warm = warm_from(in_batch, picks)
  page_in = plain.stored_order(in_batch, warm)
  slots_read = plain.run_timed(in_batch, warm, read_pages, ahead, steps).reads
    .flat_map(((first, count)) => List.filled_by(count, i => first + i))

  with_empty_disk(() => {
    other = model_image(sample_snapshot(model_pages).reversed(), in_batch, warm)
    good = model_image(sample_snapshot(model_pages), in_batch, warm)
    var bad = copy good
    for harm in harms {
      edit stored = bad[4096..]
      match harm {
        :flip(slot, offset, bits) => stored[slot * 4096 + offset] ^= bits
        :zero(slot) => stored[slot * 4096..][..4096].fill(0)
        :copy_over(slot, from) => stored[slot * 4096..][..4096].copy_from(stored_page(good, from))
        :foreign(slot) => stored[slot * 4096..][..4096].copy_from(stored_page(other, slot))
      }
    }

    got = restore_model(bad, steps, read_pages, ahead)
    match slots_read.first_where(slot => stored_page(bad, slot) != stored_page(good, slot)) {
      some(slot) => expect got == (bad_page(page_in[slot]), copy "as it was".bytes)
      none => expect got.0.exit_code == 0 and got == restore_model(good, steps, read_pages, ahead)
    }
  })
}

// This counts pages back from the end, so it reaches all of the file whatever follows the pages.
type PagesFromEnd = Int where 1 <= it <= model_pages + 2

test "whichever byte is changed, the image is refused or the restore is right" (
  in_batch: [Bool; model_pages],
  picks: Picks,
  steps: Start,
  ahead: Ahead,
  back: PagesFromEnd,
  offset: plain.Offset,
  bits: Flip,
) with scenarios {
  with_empty_disk(() => {
    good = model_image(sample_snapshot(model_pages), in_batch, warm_from(in_batch, picks))
    var bad = copy good
    bad[max(good.size - back * 4096, 0) + offset] ^= bits
    (ended, memory) = restore_model(bad, steps, 2, ahead)
    if ended.exit_code == 0 {
      expect (ended, memory) == restore_model(good, steps, 2, ahead)
    } else {
      expect ended.exit_code == 1 and ended.stdout == "" and memory == copy "as it was".bytes
    }
  })
}
