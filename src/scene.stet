// Paints the room that she's in, as if its near wall had been taken away.
import random
import unicode
import extra/tui { Color, Frame, Style }
import ./house { House }
import ./item { Item }
import ./landmarks { Landmark, Room, look_of, room_of, spot_of, spots_per_room }
import ./pictures
import ./rooms { Condition, Dust }
import ./schedule { Day }
import ./tour { Tour }

pub const width = 80
pub const height = 13

// The door is this many columns wide, and opens by one at a time.
pub const door_width = 4

const first_spot_column = 1
const door_column = first_spot_column + spots_per_room * pictures.width + 1
const floor_row = 9
const pictures_row = floor_row - pictures.height

pub const lamplight = Color.numbered(222)
pub const dust_gray = Color.numbered(246)
const wood = Color.numbered(130)
const floorboards = Color.rgb(66, 44, 28)

// These are strong enough that a terminal with 256 colors doesn't round them to gray.
const wall_colors = [
  Color.rgb(12, 22, 80),
  Color.rgb(80, 12, 22),
  Color.rgb(8, 68, 20),
  Color.rgb(52, 8, 84),
  Color.rgb(4, 62, 72),
  Color.rgb(68, 60, 4),
  Color.rgb(76, 8, 62),
]

const friezes: [Str] = [`/\`, "~", "o-", "<>", "v^"]
const views: [Str] = ["* . C", "~v~ v", `/\/^\`]

fn wall_color(room: Room, dust: Dust) -> Color {
  if dust >= 2 { :numbered(236) } else { wall_colors[room % wall_colors.size] }
}

// Spaces at the start of a row let the wall show through.
fn put_rows(edit frame: Frame, column: Int, row: Int, rows: [Text], style: Style) {
  for at, text in rows {
    drawn = text.trim_start()
    frame.put(column + text.size - drawn.size, row + at, drawn, style)
  }
}

fn paint_walls(edit frame: Frame, room: Room, wall: Color) {
  trim = Style { color: :numbered(102), background: wall }
  for row in 0..floor_row { frame.put(0, row, " ".repeat(width), trim) }
  frame.put(0, 0, friezes[room % friezes.size].repeat(width), trim)

  boards = Style { color: :numbered(94), background: floorboards }
  for row in floor_row..height {
    frame.put(0 - row * 7 % 16, row, "_______________/".repeat(7), boards)
  }
}

fn paint_window(edit frame: Frame, room: Room, wall: Color) {
  window: List<Text> = ["┌─────┐", "│{views[room % views.size]}│", "└─────┘"]
  style = Style { color: :numbered(110), background: wall }
  put_rows(edit frame, 12 + room % 4 * 12, 1, window, style)
}

// The same specks lie in the same places each time, and thicker dust adds to them.
fn paint_dust(edit frame: Frame, room: Room, dust: Dust, wall: Color) {
  var specks = random.new(u64(room))
  for _ in 0..[0, 40, 130, 240][dust] {
    (column, row) = (specks.below(width), 1 + specks.below(height - 1))
    (speck, background) = if row < floor_row { (".", wall) } else { ("░", floorboards) }
    frame.put(column, row, speck, Style { color: dust_gray, background })
  }

  if dust < 3 { return }
  silk = Style { color: :numbered(252), background: wall }
  put_rows(edit frame, 0, 0, [`\-+-+-/`, `|\|_|/`, `|-\/'`, `|/' `], silk)
  put_rows(edit frame, door_column - 16, 0, [`\_\_|_/_/`, `  \_|_/`, "    |", `  /\o/\`], silk)
}

fn paint_door(edit frame: Frame, opened: Size, wall: Color) {
  casing = Style { color: wood, background: wall }
  frame.put(door_column, 2, "╔════╗", casing)
  for row in 3..floor_row {
    frame.put(door_column, row, "║", casing)
    frame.append(" ".repeat(opened), Style { background: lamplight })
    leaf = if row == 6 { "o║║║" } else { "║║║║" }
    frame.append(unicode.first_graphemes(leaf, door_width - opened), Style {
      color: :numbered(179),
      background: :numbered(94),
    })

    frame.append("║", casing)
  }

  // Light falls through it onto the floor.
  for step in 0..3 {
    glow = Style { color: lamplight, background: floorboards }
    frame.put(
      door_column - 2 * step,
      floor_row + step,
      "░".repeat(opened + step * opened / 2),
      glow,
    )
  }
}

fn left_edge(landmark: Landmark) -> Int { first_spot_column + spot_of(landmark) * pictures.width }

fn paint_tag(edit frame: Frame, landmark: Landmark, item: Item, today: Day) {
  (text, color) = if item.is_new() {
    (" new ", u8(117))
  } else if item.is_due(today) {
    ("  ?  ", u8(222))
  } else {
    ("  ✓  ", u8(120))
  }

  tag = Style { color: :numbered(color), background: :numbered(234), bold: true }
  frame.put(left_edge(landmark) + 2, floor_row, text, tag)
}

// `swing` is how far a door that she has just opened has moved.
pub fn paint(edit frame: Frame, house: House, tour: Tour, today: Day, swing: Size) {
  require swing <= door_width

  here = tour.landmark(house)
  room = room_of(here)
  condition = tour.condition(house, today)
  decor = room + house.seed
  wall = wall_color(decor, condition.dust)
  paint_walls(edit frame, decor, wall)
  paint_dust(edit frame, decor, condition.dust, wall)
  paint_window(edit frame, decor, wall)
  paint_door(edit frame, door_opening(tour, condition, swing), wall)

  for landmark in house.floors[tour.stop().floor].route {
    if room_of(landmark) != room { continue }
    look = look_of(house.seed, landmark)
    style = Style { color: :numbered(look.color()), background: wall, bold: landmark == here }
    put_rows(edit frame, left_edge(landmark), pictures_row, pictures.of(look.object_name()), style)
    paint_tag(edit frame, landmark, house.items[landmark], today)
  }

  figure = Style { color: :numbered(231), background: floorboards, bold: true }
  pose: List<Text> = if tour.phase is :at_door {
    [`\O/`, " |", `/ \`]
  } else {
    [" O", `/|\`, `/ \`]
  }

  for at, row in pose {
    frame.put(her_column(house, tour) - 2, floor_row + 1 + at, " {row} ".pad_end(5), figure)
  }
}

fn door_opening(tour: Tour, condition: Condition, swing: Size) -> Size {
  if not condition.is_open { 0 } else if tour.phase is :at_door { swing } else { door_width }
}

fn her_column(house: House, tour: Tour) -> Int {
  if tour.phase is :at_door { return door_column - 7 }
  left_edge(tour.landmark(house)) + pictures.width / 2
}
