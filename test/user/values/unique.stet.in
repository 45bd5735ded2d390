pub unique type Value { number: Int }

pub fn sample(n: u8) -> Value { Value { number: n } }

pub fn show(value: Value) -> Text { "badge {value.number}" }
