pub type Value = F64

// One of these is NaN, which doesn't equal itself.
pub fn sample(n: u8) -> Value { (F64(n) - 1.0) / (F64(n) - 1.0) * F64(n) }

pub fn show(value: Value) -> Text { "{value}" }
