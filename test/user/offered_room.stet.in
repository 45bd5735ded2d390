import local/circle_map { CircleMap }
import ./value { Value, sample }

fn add_shift(edit rota: CircleMap<Value>, width: Int) {
  claim succeeds

  if rota.find_room(0, width) is some(key) { rota.book(key, width, sample(1)) }
}

fn main() {
  var rota = CircleMap<Value>.new(24)
  add_shift(edit rota, 8)
}
