import local/circle_map { CircleMap }

pub type Value = CircleMap<Text>

pub fn sample(n: u8) -> Value { CircleMap<Text>.new(Int(n) + 1) }

pub fn show(value: Value) -> Text { "a map of period {value.period()}" }
