// Paints the house from outside, at night, with a floor for each list and a window for each room.
import random
import extra/tui { Color, Frame, Style }
import ./house { House }
import ./rooms { Condition }
import ./scene { dust_gray, lamplight }
import ./schedule { Day }
import ./walk

const widest = 64
const roof_rows = 5
const rows_per_floor = 4
const ground_rows = 2

const sky = Color.rgb(12, 16, 40)
const brick = Color.rgb(88, 30, 22)
const lawn = Color.rgb(16, 44, 24)
const stone = Style { color: :numbered(180), background: brick }

// Each has a glyph as well as a color, for terminals that have no colors.
table Window | glyph: Str | color: Color        | meaning: Str {
  lit        | "█"        | lamplight           | "door open"
  dark       | "▓"        | Color.numbered(61)  | "to recall"
  dusty      | "░"        | dust_gray           | "dusty"
  boarded    | "╳"        | Color.numbered(137) | "not seen yet"
}

fn window_of(condition: Condition) -> Window {
  if condition.is_open { return :lit }
  if condition.dust > 0 { return :dusty }
  if condition.is_explored { :dark } else { :boarded }
}

fn Window.style(self) -> Style { Style { color: @color, background: :numbered(233) } }

// Where the house's walls are.
data Plot { left: Int, width: Size }

fn paint_sky(edit frame: Frame, house: House) {
  style = Style { color: :numbered(146), background: sky }
  var stars = random.new(house.seed)
  for row in 0..frame.rows {
    frame.put(0, row, " ".repeat(frame.columns), style)
    for star in [".", "·", "*"] {
      frame.put(stars.below(scene.width * 3 / 2), row, star, style)
    }
  }
}

fn paint_moon(edit frame: Frame) {
  moon = Style { color: :numbered(230), background: sky }
  for at, row in ["▄█▀", "██ ", "▀█▄"] { frame.put(3, 1 + at, row, moon) }
}

fn paint_ground(edit frame: Frame, plot: Plot) {
  grass = Style { color: :numbered(71), background: lawn }
  frame.put(0, frame.rows - 2, `,"'., ,' "`.repeat(frame.columns / 10 + 1), grass)
  frame.put(0, frame.rows - 1, " ".repeat(frame.columns), grass)
  frame.put(plot.left, frame.rows - 1, "", grass)
  for window in Window.all {
    frame.append(window.glyph.repeat(2), window.style())
    frame.append(" {window.meaning}    ", Style { color: :numbered(151), background: lawn })
  }
}

// `eaves` is the roof's lowest row.
fn paint_roof(edit frame: Frame, plot: Plot, eaves: Int) {
  chimney = plot.left + plot.width - 16
  frame.put(chimney + 1, eaves - 4, "( ) o °", Style { color: dust_gray, background: sky })
  frame.put(chimney, eaves - 3, "▐██▌", Style { color: :numbered(131), background: sky })

  tiles = Style { color: :numbered(67), background: :rgb(36, 48, 72) }
  for step in 0..3 {
    inset = step * 3 - 2
    frame.put(
      plot.left + inset,
      eaves - step,
      "/{"^".repeat(max(plot.width - 2 * inset - 2, 0))}\\",
      tiles,
    )
  }

  title = " THE MEMORY HOUSE "
  frame.put(plot.left + (plot.width - title.size) / 2, eaves - 1, title, Style {
    ..tiles,
    color: lamplight,
    bold: true,
  })
}

fn paint_walls(edit frame: Frame, plot: Plot, top: Int) {
  inner = max(plot.width - 2, 0)
  for row in top..top + rows_per_floor - 1 {
    frame.put(plot.left, row, "║{" ".repeat(inner)}║", stone)
  }

  frame.put(plot.left, top + rows_per_floor - 1, "╠{"═".repeat(inner)}╣", stone)
}

fn paint_entrance(edit frame: Frame, plot: Plot, top: Int) {
  paint_walls(edit frame, plot, top)
  middle = plot.left + plot.width / 2
  door = Style { color: :numbered(179), background: :numbered(94) }
  for at, row in ["╔═══╦═══╗", "║  o║o  ║", "║   ║   ║"] {
    frame.put(middle - 4, top + at, row, door)
  }

  for side in [-7, 7] {
    frame.put(middle + side, top + 1, "¤", Style { ..stone, color: lamplight })
  }
}

// A long list gets smaller windows, and those that still don't fit are left out.
fn paint_windows(edit frame: Frame, plot: Plot, top: Int, windows: [Window]) {
  span = max(plot.width - 6, 2)
  for at, window in windows {
    if windows.size * 7 <= span + 2 {
      pane = window.glyph.repeat(2)
      for row in top..top + 2 {
        frame.put(plot.left + 3 + at * 7, row, "{pane}│{pane}", window.style())
      }
    } else {
      per_row = span / 2
      if at == 2 * per_row { return frame.append(" …", stone) }
      frame.put(plot.left + 3 + at % per_row * 2, top + at / per_row, window.glyph, window.style())
    }
  }
}

fn paint_sign(edit frame: Frame, plot: Plot, row: Int, name: Str, status: Str, is_chosen: Bool) {
  style = Style { color: :numbered(230), background: brick, bold: true, reverse: is_chosen }
  sign = "{if is_chosen { "▸" } else { " " }} {tui.truncate(name, max(plot.width - status.size - 10, 1))} "
  frame.put(plot.left + 1, row, sign, style)
  frame.put(plot.left + plot.width - 3 - status.size, row, status, stone)
}

// `chosen` is a position among the open floors. If they don't all fit, it's one of those shown.
pub fn paint(edit frame: Frame, house: House, chosen: Size, today: Day) {
  width = min(frame.columns, widest)
  plot = Plot { left: (frame.columns - width) / 2, width }
  paint_sky(edit frame, house)
  paint_moon(edit frame)
  paint_ground(edit frame, plot)

  floors = house.open_floors()
  per_page = max((frame.rows - roof_rows - ground_rows) / rows_per_floor, 1)
  first = min(chosen / per_page * per_page, max(floors.size - per_page, 0))
  shown = floors[first..].first_items(per_page)
  var top = frame.rows - ground_rows
  if shown.size < per_page {
    top -= rows_per_floor
    paint_entrance(edit frame, plot, top)
  }

  for at, floor in shown {
    top -= rows_per_floor
    route = house.floors[floor].route
    due = route.count(landmark => house.items[landmark].is_due(today))
    weak = walk.weak_stops(house, floor).size
    var status = "{route.size.with_noun("item")}, {due} due"
    if weak > 0 { status.add(", {weak} weak") }
    windows = rooms.survey(house, floor, today).values().map(condition => window_of(condition))
    paint_walls(edit frame, plot, top)
    paint_sign(edit frame, plot, top, house.floors[floor].name, status, first + at == chosen)
    paint_windows(edit frame, plot, top + 1, windows)
  }

  paint_roof(edit frame, plot, top - 1)
  above = floors.size - first - shown.size
  if above > 0 { frame.put(plot.left + 3, top - 1, " ↑ {above} more ", stone) }
  if first > 0 {
    frame.put(plot.left + 3, frame.rows - ground_rows - 1, " ↓ {first} more ", stone)
  }
}
