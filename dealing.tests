import ./plain

type Room = Int where 0 <= it <= 9
type Rooms = List<Room> where it.size <= 6

test deal {
  7, [9, 9, 9] => [3, 2, 2]
  8, [1, 9, 9] => [1, 4, 3]
  5, [2, 0, 3] => [2, 0, 3]
  0, [0]       => [0]
}

test "the most spare width takes no longer to deal" {
  most = Int.max_value()
  expect deal(most, [most]) == [most]
  expect deal(most, [most, 2, most]) == [most / 2, 2, most / 2 - 1]
}

test "each gets what dealing a unit at a time gives it" (small_rooms: Rooms) {
  rooms = small_rooms.map(room => Int(room))
  for spare in 0..=rooms.sum() { expect deal(spare, rooms) == plain.deal(spare, rooms) }
}
