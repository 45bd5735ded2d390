// Why `of_pairs` makes a map of just its pairs. A user's project needs these steps to find the
// proof again. See "Release rules" in AGENTS.md.

part of circle_map

// While every width is 1, a `put` changes just one position.
proof fn CircleMap.pair_is_added(self, before: CircleMap<V>, pairs: [(Int, V)], at: Int) {
  spec key = pairs[at].0

  require 0 <= at < pairs.size, before.is_map_of(pairs[..at]), @differs_only_at(before, key)
  require identical(@get(key), some(pairs[at].1)), @stretch_at(key) == before.stretch_for(key)

  claim @is_map_of(pairs[..at + 1])

  // Whether or not the key was there, the `put` acted on its position alone.
  prove before.stretch_for(key) == Stretch { start: @wrap(key), width: 1 }
  prove every other: Int {
    if @wrap(other) == @wrap(key) {
      identical(@get(other), @get(key)) and @stretch_at(other) == @stretch_at(key)
    } else {
      identical(@get(other), before.get(other)) and @stretch_at(other) == before.stretch_at(other)
    }
  }

  prove every other: Int {
    @has(other) == any pair in pairs[..at + 1] { @wrap(pair.0) == @wrap(other) }
  }

  prove every other: Int {
    if @stretch_at(other) is some(stretch) { stretch.width == 1 }
  }
}
