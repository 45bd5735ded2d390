pub data Value { name: Text, rate: Int }

pub fn sample(n: u8) -> Value { Value { name: "Ana", rate: n } }

pub fn show(value: Value) -> Text { "{value.name} on {value.rate}" }
