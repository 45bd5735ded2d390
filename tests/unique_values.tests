// What happens to a value that can't be copied, and when its cleanup runs.

import circle_map { CircleMap }

port Desk {
  hand_back(number: Int)
}

type FakeDesk {}

FakeDesk is Desk {
  fn hand_back(self, _number: Int) {}
}

unique type Badge { number: Int } cleanup Desk.hand_back(number)

test "a value that can't be copied is kept, whether or not it moves" with Desk = FakeDesk {} {
  var map = CircleMap<Badge>.new(24)
  map.book(9, 3, Badge { number: 1 })
  map.book(18, 1, Badge { number: 2 })
  map.rebook(10, 20, 8)
  expect map.rebook(20, 20, 0) fails :bad_width
  expect map.rebook(20, 17, 8) fails :clash(18)
  expect Desk.hand_back never called
  expect map.get(3)?.number == 1 and map.get(18)?.number == 2
  _ = map.remove(3)
  expect Desk.hand_back.calls.map(call => call.args.number) == [1]
}

test "a refused booking drops the value that it was given" with Desk = FakeDesk {} {
  var map = CircleMap<Badge>.new(24)
  map.book(9, 3, Badge { number: 1 })
  expect map.find_room(10, 3) == 12
  expect map.book(10, 3, Badge { number: 2 }) fails :clash(9)
  expect Desk.hand_back.calls.map(call => call.args.number) == [2]
}
