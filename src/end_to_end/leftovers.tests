// The hidden files that killed saves leave beside --out. test/saves.py tries a real disk too.
import file_details
import io
import sim
import server/scenarios { main_host, read_file, run_command, write_file }
import ../helpers { sample_snapshot }
import ../main { Saver, hidden_in, most_file_operations, pack_image, two_starts, with_inputs }

// Runs `scene` while this many other saves to out are under way. Each of those has to succeed.
fn while_saving(count: Int, scene: fn()) {
  if count == 0 { return scene() }
  main_host().run_function(() => io.save_with("out", add => {
    add("another save's")
    while_saving(count - 1, scene)
  }))
}

type FewSaves = Int where 0 <= it <= 3
type FileOperation = Int where 1 <= it <= most_file_operations
data Kill { saver: Saver, at: FileOperation, other_saves: FewSaves }
type Kills = List<Kill> where it.size <= 4

fn Kill.carry_out(self) {
  while_saving(@other_saves, () => {
    _ = sim.pause_at_file_operation(
      @at,
      1m,
      () => scenarios.start_command(@saver.arguments).wait_for_exit(1m),
      caller => sim.kill(caller),
    )
  })
}

// A user's own files, in order, whose names are like a leftover's.
const lookalikes: List<Text> = [
  ".out",
  ".out.19f79b1921bbcfff-2.saving~.kept",
  ".out.old.0123456789abcdef.saving~",
  ".out.saving~",
]

test "a save clears what any killed commands left, and touches nothing else" (
  kills: Kills,
  last: Saver,
  other_saves: FewSaves,
) with scenarios {
  with_inputs(two_starts, () => {
    pack_image()
    for name in lookalikes { write_file(name, "mine") }
    for kill in kills { kill.carry_out() }
    while_saving(other_saves, () => {
      ended = run_command(last.arguments)
      expect ended.exit_code == 0 and ended.stderr == ""
    })

    expect hidden_in(".") == lookalikes and lookalikes.all(name => read_file(name) == "mine")
  })
}

// The name of the hidden file that a save to out has while this many others, at least one, are
// under way. The library makes the key from the output's name, so it's the same in every save to
// out. This one was copied from a real save's file, and is the 64-bit FNV-1a hash of "out".
fn leftover_name(others: Int) -> Text { ".out.19f79b1921bbcfff-{others + 1}.saving~" }

test "what a save can't or mustn't remove stays, and doesn't stop it" with scenarios {
  with_inputs(two_starts, () => {
    wrong_key = ".out.0123456789abcdef.saving~"
    write_file(wrong_key, "mine")
    write_file("{leftover_name(1)}/inside", "mine")
    main_host().run_function(() => file_details.make_symlink("a", "./{leftover_name(2)}"))
    for others in [3, 4] { write_file(leftover_name(others), "left") }
    main_host().run_function(() => {
      file_details.set_metadata(io.Folder.open_to_edit("."), leftover_name(3), mode: 0)
    })

    expect run_command("pack snap a -o out").exit_code == 0
    expect hidden_in(".") == [wrong_key, leftover_name(1), leftover_name(2), leftover_name(3)]
    expect read_file("a") == two_starts.traces[0]
  })
}

test "an output that's named like its own hidden file isn't cleared" with scenarios {
  with_inputs(two_starts, () => {
    out = "{".".repeat(120)}0123456789abcdef.saving~"
    expect run_command("pack snap a -o {out}").exit_code == 0
    expect hidden_in(".") == [out]
  })
}

test "a save succeeds in a folder that can't be listed" with scenarios {
  with_inputs(two_starts, () => {
    main_host().run_function(() => file_details.make_folder("drop", 0o300))
    expect run_command("pack snap a -o drop/out").exit_code == 0
  })
}

test "a save can use the space that a leftover took" with scenarios {
  with_inputs(two_starts, () => {
    write_file(leftover_name(1), sample_snapshot(20))
    main_host().edit_disk(disk => { disk.free_bytes = 0 })
    expect run_command("pack snap a -o out").exit_code == 0
  })
}

test "saves that clear leftovers at the same time all succeed" with scenarios {
  with_inputs(two_starts, () => {
    pack_image()
    for others in [1, 2] { write_file(leftover_name(others), "left") }
    simulate(only: [], () => {
      commands = [Saver.packing, :restoring, :packing].map(saver => saver.arguments)
      for process in commands.map(command => scenarios.start_command(command)) {
        expect process.wait_for_exit(1h) == 0 and process.stderr() == ""
      }
    })

    expect hidden_in(".").is_empty()
  })
}
