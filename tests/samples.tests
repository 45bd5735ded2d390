// The maps that the examples use, and ways to write down their entries.

import circle_map { CircleMap, Entries, Entry }

// Each of these entries covers one position.
pub fn compass() -> CircleMap<Text> {
  CircleMap<Text>.of_pairs(360, [(350, "buoy"), (10, "light"), (90, "pier")])
}

// The night covers 22 to 5, and the day 9 to 11.
pub fn shifts() -> CircleMap<Text> {
  var map = CircleMap<Text>.new(24)
  map.book(22, 8, "night")
  map.book(9, 3, "day")
  _ = map.put(18, "call")
  map
}

pub fn describe(entry: Entry<Text>) -> Text { "{entry.value} at {entry.key} for {entry.width}" }

pub fn describe_at(map: CircleMap<Text>, key: Int) -> Text? { map.at_or_next(key).map(describe) }

// Describes the entry at each position of a map of period 24.
pub fn snapshot(map: CircleMap<Text>) -> List<Text?> {
  List.filled_by(24, key => if map.has(key) { describe_at(map, key) } else { none })
}

pub fn keys(entries: Entries<Text>) -> List<Int> { (copy entries).map(entry => entry.key) }

pub fn values(entries: Entries<Text>) -> List<Text> {
  (copy entries).map(entry => copy entry.value)
}
