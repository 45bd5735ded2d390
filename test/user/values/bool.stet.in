pub type Value = Bool

pub fn sample(n: u8) -> Value { n % 2 == 0 }

pub fn show(value: Value) -> Text { "{value}" }
