pub type Value = Int

pub fn sample(n: u8) -> Value { n }

pub fn show(value: Value) -> Text { "{value}" }
