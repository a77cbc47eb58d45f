// Shares out a row's spare width, where some tiles have room for only so much of it.

// Returns what each gets if `spare` is dealt a unit at a time, first to last and round again,
// passing over those that have no more room. Together they must have room for all of it.
pub fn deal(spare: Int, rooms: [Int]) -> List<Int> {
  rounds = spare.partition_point(done => dealt_in(done + 1, rooms) <= spare)

  // What's left isn't enough for another whole round.
  var left = spare - Int(dealt_in(rounds, rooms)), parts = List<Int>()
  parts.reserve_exact(rooms.size)
  for room in rooms {
    odd_unit = Int(left > 0 and room > rounds)
    left -= odd_unit
    parts.push(min(room, rounds) + odd_unit)
  }

  parts
}

inline fn dealt_in(rounds: Int, rooms: [Int]) -> i128 { rooms.sum(room => i128(min(room, rounds))) }
