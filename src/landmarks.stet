// The places in the house, and what they're called.
//
// A house saves only its seed and its landmarks' numbers, so changing the lists here, or even their
// order, would refurnish every house that exists.

// Landmarks are numbered through the whole house, room by room.
pub type Landmark = Size
pub type Room = Size
pub type Seed = u16

pub const spots_per_room = 8

pub fn room_of(landmark: Landmark) -> Room { landmark / spots_per_room }
pub fn spot_of(landmark: Landmark) -> Size { landmark % spots_per_room }

pub fn has_no_repeats(landmarks: [Landmark]) -> Bool {
  claim result == landmarks.all_distinct(landmark => landmark)
  claim never panics
  claim terminates

  sorted = landmarks.sorted()
  proof permutation_distinct(sorted, landmarks, landmark => landmark)
  every at in 1..sorted.size { sorted[at - 1] != sorted[at] }
}

const objects: [Str; 31] = [
  "grandfather clock", "owl", "piano", "cactus", "suit of armor", "bathtub", "telescope", "cat",
  "fireplace", "sailing ship", "hourglass", "throne", "octopus", "birdcage", "anchor", "teapot",
  "rocket", "bookcase", "mushroom", "harp", "snowman", "treasure chest", "fountain", "robot",
  "candelabra", "stag's head", "umbrella", "fish tank", "lighthouse", "rabbit", "bell",
]

// `color` is one of the terminal's 256.
pub table Finish | color: u8 {
  golden         | 220
  jade           | 42
  scarlet        | 203
  sapphire       | 75
  ivory          | 230
  violet         | 141
  copper         | 173
  turquoise      | 44
  pink           | 218
  mossy          | 106
  silver         | 252
  orange         | 208
  magenta        | 207
}

const quirks: [Str; 29] = [
  "that hums a lullaby",
  "dripping with honey",
  "that smells of oranges",
  "covered in frost",
  "crawling with ladybugs",
  "that whispers your name",
  "wrapped in ivy",
  "that has the hiccups",
  "too hot to touch",
  "spinning slowly",
  "wearing a wool scarf",
  "that giggles as you pass",
  "leaking sand",
  "giving off sparks",
  "that snores",
  "smeared with jam",
  "tied up in ribbon",
  "under its own rain cloud",
  "that smells of fresh bread",
  "swarming with moths",
  "that casts two shadows",
  "blowing soap bubbles",
  "wobbling like jelly",
  "stuck with stamps",
  "that sneezes glitter",
  "buzzing with bees",
  "sprouting feathers",
  "crusted with barnacles",
  "that counts backward",
]

const room_kinds: [Str; 17] = [
  "Library", "Kitchen", "Observatory", "Ballroom", "Greenhouse", "Workshop", "Nursery", "Gallery",
  "Pantry", "Map Room", "Parlor", "Laundry", "Theater", "Study", "Aviary", "Music Room", "Bakery",
]

const room_moods: [Str; 11] = [
  "Crooked", "Moonlit", "Echoing", "Velvet", "Sunken", "Windy", "Painted", "Drowsy", "Mirrored",
  "Clockwork", "Foggy",
]

// How many landmarks there are before the parts of their names come round again together.
const looks_per_edition = 31 * 13 * 29

// The parts of a landmark's name, as positions in the lists above.
pub data Look { object: Size, finish: Size, quirk: Size, edition: Size }

// The lists' sizes are different primes, so neighbors differ in every part.
pub fn look_of(seed: Seed, landmark: Landmark) -> Look {
  turn = landmark + seed
  Look {
    object: turn % objects.size,
    finish: turn % Finish.all.size,
    quirk: turn % quirks.size,
    edition: landmark / looks_per_edition,
  }
}

pub proof fn no_two_look_alike(seed: Seed, a: Landmark, b: Landmark) {
  claim if look_of(seed, a) == look_of(seed, b) { a == b }
}

pub fn Look.object_name(self) -> Str { objects[@object] }
pub fn Look.color(self) -> u8 { Finish.all[@finish].color }

fn numbered(name: Str, edition: Size) -> Text {
  if edition == 0 { name } else { "{name}, No. {edition + 1}" }
}

pub fn Look.name(self) -> Text {
  numbered("{Finish.all[@finish].name} {@object_name()} {quirks[@quirk]}", @edition)
}

pub fn room_name(seed: Seed, room: Room) -> Text {
  turn = room + seed
  name = "{room_moods[turn % room_moods.size]} {room_kinds[turn % room_kinds.size]}"
  numbered(name, room / (room_moods.size * room_kinds.size))
}
