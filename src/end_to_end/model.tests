// Both commands with every option, on generated starts, against the versions in plain.tests.
import crc
import server/scenarios { read_file_bytes, run_command, write_file }
import ../helpers { sample_snapshot }
import ../main { lines_of, opening_comment, with_empty_disk }
import ../plain { Ahead, Room, SmallRead, Start, model_pages }

fn ms(micros: Int) -> Text { "{micros / 1000}.{(micros % 1000).zero_pad(3)} ms" }

type FewStarts = Int where 1 <= it <= 3

// `spare` is a part of a page, which every size has to round away.
test "both commands match plain versions, from the traces to the report" (
  earlier: [Start; 3],
  steps: Start,
  room: Room,
  min_starts: FewStarts,
  largest_gap: Room,
  warm_room: Room,
  background_pages: SmallRead,
  ahead: Ahead,
  spare: plain.Offset,
) with scenarios {
  starts = earlier.map(start => copy start[..])
  needed_by = plain.count_needs(starts)
  most_needed = plain.choose(needed_by, room, min_starts)
  filled = plain.choose_gaps(needed_by, most_needed, largest_gap, room)
  chosen = most_needed + filled.flat_map(gap => copy gap)
  in_batch = List.filled_by(model_pages, page => chosen.has(page))
  warm = plain.choose_warm(starts, in_batch, warm_room)
  order = plain.stored_order(in_batch, warm)
  times = plain.run_timed(in_batch, warm, background_pages, ahead, steps)
  flat = plain.run_flat(plain.events_of(steps))

  with_empty_disk(() => {
    snapshot = sample_snapshot(model_pages)
    write_file("snap", snapshot)
    for i, start in earlier { write_file("t{i}", opening_comment + plain.trace_of(start)) }
    limits = "--budget {room * 4096 + spare} --min-starts {min_starts}"
    extras = "--fill-gaps {largest_gap * 4096 + spare} --warm {warm_room * 4096 + spare}"
    packed = run_command("pack snap t0 t1 t2 -o image {limits} {extras}").stdout
    expect packed.contains("needed         {needed_by.count(count => count > 0)} page")
    expect packed.contains("opening batch  {chosen.size} page")
    if filled.is_empty() {
      expect not packed.contains("gaps filled")
    } else {
      added = chosen.size - most_needed.size
      expect packed.contains("gaps filled    {filled.size}, with {added} page")
    }

    // Each small gap is in one line or the other.
    small = plain.small_gap_sizes(most_needed, largest_gap)
    if small.size == filled.size {
      expect not packed.contains("gaps unfilled")
    } else {
      left_out = small.sum() - filled.sum(gap => gap.size)
      expect packed.contains("gaps unfilled  {small.size - filled.size}, with {left_out} page")
    }

    if warm.is_empty() {
      expect not packed.contains("warm list")
    } else {
      tenths = (chosen + warm).sum(page => needed_by[page]) * 1000 / needed_by.sum()
      expect packed.contains("warm list      {warm.size} page")
      expect packed.ends_with("which brings that to {tenths / 10}.{tenths % 10}%\n")
    }

    expect read_file_bytes("image") is some(bytes)
      and bytes.size == (model_pages + 2) * 4096
      and bytes[4096..(model_pages + 1) * 4096]
        == order.flat_map(page => copy snapshot[page * 4096..][..4096])

    write_file("new", plain.trace_of(steps))
    storage = "--latency 10us --bandwidth 4096000000 --read-size {background_pages * 4096 + spare}"
    read_ahead = "--read-ahead {ahead * 4096 + spare}"
    var lines = lines_of(run_command("restore image new -o memory {storage} {read_ahead}").stdout)
    eager = 10 + model_pages
    expect lines[1..6] == [
      "wait to resume {ms(eager)} {ms(times.resumed_at)}",
      "wait on faults {ms(0)} {ms(times.waits.sum())}",
      "total wait {ms(eager)} {ms(times.resumed_at + times.waits.sum())}",
      "first answer at {ms(eager + steps.sum(step => step.pause))} {ms(times.answered_at)}",
      "last read ends at {ms(eager)} {ms(times.last_read_ends_at)}",
    ]

    if ahead > 0 {
      (extra, needed) = (times.pages_read_ahead.size, times.needed_ahead(steps))
      expect lines.remove(9) == "pages read ahead: {extra}, and the start needed {needed}"
    }

    expect lines[8..] == [
      "faults: {times.waits.size}, and the longest took {ms(times.waits.max() else 0)}",
      "late pages dropped: {times.dropped_pages}",
      "checksum of the bytes that the process read: {Int(crc.crc32c(0, flat.seen)).hex(8)}",
    ]

    expect read_file_bytes("memory") == flat.memory
  })
}
