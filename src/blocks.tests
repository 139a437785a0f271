import ./stream { Header }

// Each sample in these tests is two letters.
fn run_of(start: Instant, end: Instant, channels: [Channel], frames: Str) -> Run {
  Run { header: Header { start, end, channels }, width: 2, frames: frames.bytes }
}

fn show(stretches: [Stretch]) -> List<Text> {
  stretches.map(stretch => "{stretch.start}..{stretch.end} {stretch.samples.utf8_lossy()}")
}

test "a block follows its channel to a new position, and breaks only where the channel was off" {
  var blocks = Map<Channel, Block>()
  add_run(edit blocks, run_of(0, 2, [1, 2], "a0b0a1b1"))
  add_run(edit blocks, run_of(2, 3, [3, 1], "c2a2"))
  add_run(edit blocks, run_of(3, 5, [2], "b3b4"))

  expect blocks.size == 3
  expect show(blocks[1].stretches()) == ["0..3 a0a1a2"]
  expect show(blocks[2].stretches()) == ["0..2 b0b1", "3..5 b3b4"]
  expect show(blocks[3].stretches()) == ["2..3 c2"]
}

test "one channel can be taken from a run by itself" {
  run = run_of(7, 9, [5, 4], "a7b7a8b8")
  expect stretch_of(run, 4) is some(stretch) and show([stretch]) == ["7..9 b7b8"]
  expect stretch_of(run, 0) is none
}

test "clipping keeps just the instants that were asked for" {
  stretches = [column(run_of(0, 2, [1], "a0a1"), 0), column(run_of(4, 7, [1], "a4a5a6"), 0)]
  expect show(clip(stretches, 1, 6)) == ["1..2 a1", "4..6 a4a5"]
  expect show(clip(stretches, 5, 6)) == ["5..6 a5"]
  expect clip(stretches, 2, 4).is_empty()
  expect clip(stretches, 5, 5).is_empty()
}
