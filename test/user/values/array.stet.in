pub type Value = [u8; 4096]

pub fn sample(n: u8) -> Value { [n; 4096] }

pub fn show(value: Value) -> Text { "{value[4095]}" }
