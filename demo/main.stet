// A boat keeps the bearings of what it can see, in degrees clockwise from its bow.

// A program doesn't need this line to use the map. It's here so that the package's guards are
// proved for Text values too. See "Release rules" in AGENTS.md.
must only panic explicitly

import circle_map { CircleMap }

fn report(sights: CircleMap<Text>) {
  for sight in sights.arc(-45, 45) { Console.print("  {sight.value} is ahead, at {sight.key}") }

  if sights.nearest(180) is some(sight) { Console.print("  {sight.value} is the farthest astern") }

  if sights.widest_gap() is some(gap) {
    Console.print("  the most open water is the {gap.length} degrees from {gap.start} to {gap.end}")
  }

  if sights.covering_arc() is some(arc) {
    Console.print("  a photo of everything needs {arc.length} degrees, from {arc.start}")
  }
}

fn main() {
  var sights = CircleMap<Text>.new(360)
  _ = sights.put(-10, "the buoy")
  _ = sights.put(20, "the lighthouse")
  _ = sights.put(100, "the pier")
  _ = sights.put(250, "the ferry")
  Console.print("On the first course:")
  report(sights)

  // When the boat turns to the right, all that it sees moves to the left.
  sights.rotate(-90)
  _ = sights.remove(250 - 90)
  Console.print("After a right turn, with the ferry gone:")
  report(sights)
}
