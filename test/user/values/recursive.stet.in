pub type Value = leaf(Int) | branch(List<Value>)

pub fn sample(n: u8) -> Value { :branch([:leaf(n)]) }

pub fn show(value: Value) -> Text {
  if value is :branch(children) and children.first() is some(:leaf(n)) { "{n}" } else { "other" }
}
