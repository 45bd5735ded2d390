pub type Value = Int?

pub fn sample(n: u8) -> Value { if n % 2 == 0 { Int(n) } else { none } }

pub fn show(value: Value) -> Text { if value is some(n) { "{n}" } else { "none" } }
