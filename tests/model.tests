// A slow map that's written from the spec's words, and shares no code with the package. It works in
// 128 bits, so it's exact for every period.

pub data Model { period: Int, entries: Map<Int, Int> = Map() }

pub fn Model.wrap(self, key: i128) -> Int { Int((key % @period + @period) % @period) }

pub fn Model.get(self, key: Int) -> Int? { @entries.get(@wrap(key)) }

pub fn Model.put(edit self, key: Int, value: Int) -> Int? { @entries.put(@wrap(key), value) }

pub fn Model.remove(edit self, key: Int) -> Int? { @entries.swap_remove(@wrap(key)) }
