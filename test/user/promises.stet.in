// A user's claims, guards and loops that between them rest on the claims of each call that reads or
// changes entries.

must only panic explicitly
must terminate

import local/circle_map { Arc, CircleMap }
import ./value { Value, sample }

fn book_offered_room(edit map: CircleMap<Value>, width: Int) {
  claim succeeds

  if map.find_room(0, width) is some(key) { map.book(key, width, sample(1)) }
}

fn book_without_catching(edit map: CircleMap<Value>, width: Int) {
  if map.find_room(0, width) is some(key) { map.book(key, width, sample(1)) catch _ { never } }
}

fn from_one_pair(key: Int) -> CircleMap<Value> {
  claim result.has(key)

  CircleMap<Value>.of_pairs(24, [(key, sample(1))])
}

fn put_and_remove(edit map: CircleMap<Value>, key: Int) {
  claim not map.has(key)

  _ = map.put(key, sample(1))
  _ = map.remove(key) else never
}

fn overwrite(edit map: CircleMap<Value>, key: Int) {
  claim map.has(key) == (old map).has(key)

  _ = map.update(key, (edit value) => { value = sample(1) })
}

fn move_entry(edit map: CircleMap<Value>, position: Int, key: Int) {
  claim map.size() == (old map).size()
  claim if succeeds { map.has(key) }

  map.rebook(position, key, 1)
}

fn turn(edit map: CircleMap<Value>) {
  claim map.has(1) == (old map).has(0)

  map.rotate(1)
}

fn flip(edit map: CircleMap<Value>) {
  claim map.has(-1) == (old map).has(1)

  map.mirror()
}

fn search(map: CircleMap<Value>, key: Int) {
  if map.is_empty() { return }
  _ = map.next(key) else never
  _ = map.nearest(key) else never
  _ = map.free_part(key) else never
  _ = map.widest_gap() else never
  _ = map.covering_arc() else never
}

fn list_gaps(map: CircleMap<Value>) -> List<Arc> {
  claim map.is_empty() or result.sum(gap => gap.length) == map.period()

  map.gaps()
}

fn first_key(map: CircleMap<Value>, start: Int) -> Int? {
  claim if result is some(key) { map.has(key) }

  map.iter(start).first()?.key
}

fn main() {
  var map = from_one_pair(3)
  book_offered_room(edit map, 2)
  book_without_catching(edit map, 2)
  put_and_remove(edit map, 9)
  overwrite(edit map, 3)
  move_entry(edit map, 3, 12)
  turn(edit map)
  flip(edit map)
  search(map, 5)
  Console.print("{list_gaps(map).size} {first_key(map, 7) else -1}")
  for entry in map.iter() { Console.print("{entry.key}") }
  for entry in map.arc(0, 12) { Console.print("{entry.key}") }
  for entry in map.sweep(0, 12) { Console.print("{entry.key}") }
}
