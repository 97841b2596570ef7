// The tests in end_to_end/ use these helpers to run the real main on a simulated machine. The one
// test here needs main's private names.
import random
import system { FakeDisk }
import tasks
import server/scenarios { run_command, write_file }
import ./snapshot { Columns, Label, Target }

pub fn with_tool(scene: fn()) { scenarios.run(main, autostart: false, scene) }

pub fn save(name: Str, heap: Snapshot) { write_file(name, heap_file.encode(heap)) }

// Runs a command that has to succeed.
pub fn output_of(command: Str) -> Text {
  done = run_command(command)
  expect done.exit_code == 0 and done.stderr == ""
  done.stdout
}

// A file of 16 MB. Its sizes and starts are 0, so they can also be taken for millions of names.
fn large_file() -> List<u8> {
  count = 1_400_000
  zeros = List.filled(count, u32(0))
  heap_file.encode(Snapshot.of(Columns {
    names: ["Node", "next"],
    types: zeros,
    sizes: zeros,
    starts: zeros + [1],
    targets: [Target.new(1, :strong)],
    labels: [Label.field(1)],
  }))
}

fn damaged(intact: [u8], edit rng: random.Rng) -> List<u8> {
  var file = copy intact

  // The two ends are where the counts, the names and the references are.
  at = [rng.below(36), rng.below(file.size), file.size - 1 - rng.below(16)][rng.below(3)]
  match rng.below(6) {
    0 => file.truncate(at)
    1 => file.extend(intact[at..])
    else => {
      file[at] ^= u8(1) << rng.below(8)
      if rng.chance(0.5) { heap_file.reseal(edit file) }
    }
  }

  file
}

// Both ways look at the file, as they do in a run.
fn load_in_little_memory(path: Path) fails Failure {
  tasks.isolated(limits: tasks.Limits { memory: 2 << 20 }, () => {
    _ = Stored.open(path) catch _ {}
    _ = load(path)
  }) catch tasks.StopReport(_) {
    panic("it was stopped")
  }
}

test "any damage is refused with the decoder's reason, in far less memory than the file has"
    with Fs, Disk, FileInfo, FileControl = FakeDisk.new() {
  set_time_limit(120s)
  intact = large_file()
  var rng = random.new(1)
  for _ in 0..100 {
    Fs.files["heap"] = damaged(intact, edit rng)
    _ = heap_file.decode(Fs.files["heap"]) catch damage {
      expect load_in_little_memory("heap") fails Failure {
        exit_code: 1,
        message: "\"heap\": {damage.message()}",
      }
    }
  }
}
