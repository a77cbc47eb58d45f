part of dealing

spec fn taken(rooms: [Int], rounds: Int) -> Int { rooms.sum(room => min(room, rounds)) }

// After the whole rounds, there's at most a unit left for each that still has room.
proof fn last_round(spare: Int, rooms: [Int], rounds: Int) {
  require 0 <= rounds <= spare <= rooms.sum(), every room in rooms { room >= 0 }
  require rounds == 0 or taken(rooms, rounds) <= spare
  require rounds == spare or taken(rooms, rounds + 1) > spare

  spec left = spare - taken(rooms, rounds)
  claim 0 <= left <= rooms.count(room => room > rounds) and left <= spare
  claim left == 0 or rounds < spare

  one_more_round(rooms, rounds)
  each_round_takes_some(rooms, rounds)
}

proof fn one_more_round(rooms: [Int], rounds: Int) {
  claim taken(rooms, rounds + 1) == taken(rooms, rounds) + rooms.count(room => room > rounds)
}

proof fn each_round_takes_some(rooms: [Int], rounds: Int) {
  require rounds >= 0, every room in rooms { room >= 0 }
  claim taken(rooms, rounds) >= min(rounds, rooms.sum()) >= 0
  claim rounds > 0 or taken(rooms, rounds) == 0
}
