import system { FakeLog, FakeStdout }

test "the demo reports what's around the boat, before and after it turns" {
  var stdout = FakeStdout.new()
  with Console = edit stdout, Log = FakeLog.new() { main() }
  expect stdout.out.utf8_lossy().lines() == [
    "On the first course:",
    "  the buoy is ahead, at 350",
    "  the lighthouse is ahead, at 20",
    "  the ferry is the farthest astern",
    "  the most open water is the 150 degrees from 100 to 250",
    "  a photo of everything needs 210 degrees, from 250",
    "After a right turn, with the ferry gone:",
    "  the pier is ahead, at 10",
    "  the buoy is the farthest astern",
    "  the most open water is the 250 degrees from 10 to 260",
    "  a photo of everything needs 110 degrees, from 260",
  ]
}
