test "no two landmarks or rooms share a name" {
  seed: Seed = each(0, 65_535)
  count = 2 * looks_per_edition + 100
  expect Set.of(List.filled_by(count, landmark => look_of(seed, landmark).name())).size == count
  expect Set.of(List.filled_by(1000, room => room_name(seed, room))).size == 1000
}

test "no object or color appears twice in a room" (seed: Seed, room: u32) {
  looks = List.filled_by(spots_per_room, spot => look_of(seed, Int(room) * spots_per_room + spot))
  expect Set.of(looks.map(look => look.object)).size == spots_per_room
  expect Set.of(looks.map(look => look.color())).size == spots_per_room
}

// If this fails, every saved house has been refurnished.
test "the names never change" {
  expect look_of(7, 1).name() == "pink fireplace too hot to touch"
  expect look_of(0, looks_per_edition).name()
    == "golden grandfather clock that hums a lullaby, No. 2"
  expect room_name(7, 0) == "Drowsy Gallery"

  var checksum: u64 = 0
  for number in 0..100 {
    for byte in "{look_of(7, number).name()} {room_name(7, number)}".bytes {
      checksum = checksum *% 31 +% u64(byte)
    }
  }

  expect checksum == 3_878_352_769_804_427_340
}
