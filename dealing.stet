// Shares out a row's spare width, where some tiles have room for only so much of it.

// Returns what each gets if `spare` is dealt a unit at a time, first to last and round again,
// passing over those that have no more room.
pub fn deal(spare: Int, rooms: [Int]) -> List<Int> {
  proved require 0 <= spare <= rooms.sum() and every room in rooms { room >= 0 }
  claim never panics
  claim terminates
  claim result.sum() == spare and is_dealt(result, rooms)

  rounds = spare.partition_point(done => dealt_in(done + 1, rooms) <= spare)

  // What's left isn't enough for another whole round.
  var left = spare - Int(dealt_in(rounds, rooms)), parts = List<Int>()
  parts.reserve_exact(rooms.size)
  for i, room in rooms {
    invariant parts.size == i and parts.sum() + left + taken(rooms[i..], rounds) == spare
    invariant 0 <= left <= rooms[i..].count(each => each > rounds) and (left == 0 or rounds < spare)
    invariant every k in 0..i {
      parts[k] == min(rooms[k], rounds + 1) or (parts[k] == rounds < rooms[k] and left == 0)
    }

    odd_unit = Int(left > 0 and room > rounds)
    left -= odd_unit
    parts.push(min(room, rounds) + odd_unit)
  }

  parts
}

inline fn dealt_in(rounds: Int, rooms: [Int]) -> i128 {
  claim never panics
  claim result == taken(rooms, rounds)

  rooms.sum(room => i128(min(room, rounds)))
}

spec fn taken(rooms: [Int], rounds: Int) -> Int { rooms.sum(room => min(room, rounds)) }

// Whether nobody has more than its room, and nobody that has room left was passed over: only those
// before it have more than it has, and only by one.
spec fn is_dealt(parts: [Int], rooms: [Int]) -> Bool {
  parts.size == rooms.size
    and (every i in 0..parts.size { 0 <= parts[i] <= rooms[i] })
    and every i in 0..parts.size {
      every j in 0..parts.size { parts[j] == rooms[j] or parts[i] <= parts[j] + Int(i < j) }
    }
}
