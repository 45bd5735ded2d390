// Makes every call that README.md lists, and prints each answer.

import local/circle_map { Arc, CircleMap, Distance, Entries, Entry, Period }
import ./value { Value, sample, show }

fn print_value(call: Str, value: Value) { Console.print("{call}: {show(value)}") }

fn print_entry(call: Str, found: Entry<Value>?) {
  entry = found else return Console.print("{call}: none")
  Console.print("{call}: {show(entry.value)} at {entry.key} for {entry.width}")
}

fn print_entries(call: Str, take entries: Entries<Value>) {
  for entry in take entries { print_entry(call, entry) }
}

fn print_arc(call: Str, found: Arc?) {
  arc = found else return Console.print("{call}: none")
  Console.print("{call}: {arc.length} from {arc.start} to {arc.end}")
}

fn query(map: CircleMap<Value>) {
  Console.print("{map.size()} {map.is_empty()} {map.period()} {map.has(10)}")
  Console.print("{map.wrap(-1)} {map.distance(22, 3)} {map.separation(3, 22)}")
  if map.get(10) is some(value) { print_value("get", value) }
  print_entry("at_or_next", map.at_or_next(10))
  print_entry("next", map.next(10, :counterclockwise))
  print_entry("nearest", map.nearest(16))
  print_entries("arc", map.arc(20, 10))
  print_entries("sweep", map.sweep(10, Distance.of(12) else return, :counterclockwise))
  print_entries("iter", map.iter())
  for gap in map.gaps() { print_arc("gaps", gap) }
  print_arc("widest_gap", map.widest_gap())
  print_arc("covering_arc", map.covering_arc())
  if map.free_part(10) is some(free) { Console.print("free_part: {free.count} from {free.start}") }
  if map.find_room(9, 4) is some(key) { Console.print("find_room: {key}") }
}

fn main() {
  period = Period.of(24) else return
  query(CircleMap<Value>.new(period))

  var map = CircleMap<Value>.of_pairs(period, [(1, sample(1)), (29, sample(2))])
  map.book(9, 3, sample(3))
  map.book(8, 2, sample(4)) catch error { Console.print("book: {error}") }
  map.rebook(10, 9, 5)
  map.rebook(10, 0, 5) catch error { Console.print("rebook: {error}") }
  if map.put(20, sample(5)) is some(replaced) { print_value("put", replaced) }
  if map.put(13, sample(6)) is some(replaced) { print_value("put", replaced) }
  if map.remove(5) is some(removed) { print_value("remove", removed) }
  Console.print("update: {map.update(1, (edit value) => { value = sample(7) })}")
  query(map)

  map.rotate(3)
  map.mirror(2)
  query(map)
}
