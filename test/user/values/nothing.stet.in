pub type Value = ()

pub fn sample(_n: u8) -> Value { () }

pub fn show(_value: Value) -> Text { "nothing" }
