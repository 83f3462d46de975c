// Why a pass comes within a distance just when its room runs out.
part of clearance

spec fn room_at(room: Room, at: Weights) -> Int {
  room.first * at.from * at.from + 2 * room.middle * at.from * at.to + room.last * at.to * at.to
}

proof fn room_runs_out_where_nearer(pass: Pass, distance: Length) {
  claim pass.room(distance).runs_out() == not keeps_off(pass, distance)

  room = pass.room(distance)
  if room.first < 0 {
    lack_is_nearness(pass, distance, Weights { from: 1, to: 0 })
  } else if room.last < 0 {
    lack_is_nearness(pass, distance, Weights { from: 0, to: 1 })
  } else if room.runs_out() {
    nearest = Weights { from: room.last - room.middle, to: room.first - room.middle }
    lacks_at_nearest(room, nearest)
    lack_is_nearness(pass, distance, nearest)
  } else {
    prove every at: Weights { not is_nearer(pass, distance, at) } by {
      never_lacks(room, at)
      lack_is_nearness(pass, distance, at)
    }
  }
}

proof fn lack_is_nearness(pass: Pass, distance: Length, at: Weights) {
  claim (room_at(pass.room(distance), at) < 0) == is_nearer(pass, distance, at)
  claim if is_nearer(pass, distance, at) { not keeps_off(pass, distance) }
}

proof fn lacks_at_nearest(room: Room, at: Weights) {
  require room.first >= 0 and room.last >= 0 and room.runs_out()
  require at.from == room.last - room.middle and at.to == room.first - room.middle
  claim room_at(room, at) < 0

  // The first factor is positive, and the second negative.
  prove room_at(room, at)
    == (at.from + at.to) * (room.first * room.last - room.middle * room.middle)
}

proof fn never_lacks(room: Room, at: Weights) {
  require not room.runs_out()
  claim room_at(room, at) >= 0

  if room.middle < 0 {
    root = room.first * at.from + room.middle * at.to
    spare = room.first * room.last - room.middle * room.middle

    // This completes the square.
    prove room.first * room_at(room, at) == root * root + spare * at.to * at.to
    prove root * root + spare * at.to * at.to >= 0
  }
}
