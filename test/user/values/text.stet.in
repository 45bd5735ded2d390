pub type Value = Text

pub fn sample(n: u8) -> Value { "value {n}" }

pub fn show(value: Value) -> Text { value }
