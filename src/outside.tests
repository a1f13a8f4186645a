// Run-throughs, from the keys to the screen.
import ./landmarks { look_of }
import ./rooms
import ./visitor {
  Visitor, address, backspace, first_sentence_keys, down, eight_planets, escape, left, right,
  settled_with, up,
}

test "a run-through starts a recital at each hidden item that has words" {
  var visitor = settled_with("Mars\n<=\nVenus")
  visitor.app.load("facts", "Mars\n<=\nPluto\nVenus")
  expect visitor.card("rma").ends_with(" Ma")
  expect visitor.card("rs ").starts_with("After: Mars What belongs here?")
  expect visitor.card(" y").ends_with("Pluto")
  expect visitor.card(" v").ends_with(" V")

  // Pluto is hidden now that it's placed.
  expect visitor.card("{left}plu").ends_with(" Plu")
}

test "w takes just the chosen list's items with weak words, or says that there are none" {
  var visitor = settled_with(eight_planets)
  expect visitor.press("w").contains("There are no weak words in facts.")
  _ = visitor.press("r{right}\t {right}\t ")
  _ = visitor.press(escape)
  expect visitor.press(escape).contains("8 items, 8 due, 2 weak")

  visitor.app.load("colors", "red")
  other = visitor.press("w")
  expect other.contains("There are no weak words in colors.") and other.contains("1 item, 1 due  ")
  expect visitor.press("{down}w").contains("facts, 2 of 8")
  expect visitor.press("venus ").contains("facts, 4 of 8")
  expect visitor.press("").contains("stop 2 of 2")
  _ = visitor.press(escape)
  expect visitor.press(escape).contains("8 items, 7 due, 1 weak")

  // A line that's put away doesn't count.
  visitor.app.load("facts", "1. Mercury")
  expect visitor.press("w").contains("There are no weak words in facts.")
  expect visitor.press(up).count("1 item, 1 due  ") == 2
}

test "every screen names its keys within 80 columns" {
  var visitor = settled_with(eight_planets)
  visitor.app.load("colors", "red")
  (keys, names) = each(
    ("", "enter up down p r w x q"),
    ("\r", "space h r left right escape q"),
    ("\rr", "tab ? left right escape"),
    ("\rr\t", "up down space backspace escape"),
    ("{down}r\t {escape}", "up down escape q"),
  )

  screen = visitor.press(keys)
  help = screen.cut_last('\n').1 else panic("the screen has one row")
  expect help.split_text("  ").map(entry => "{entry.cut(' ').0}").join(" ") == names
}

const address_keys: [Str] = [
  first_sentence_keys,
  "nwaeiagcwtwtnoanscasdcle",
  "wamoagbfotw",
  "whctdapotfaafrpftwhgtlttnml",
  "iiafaptwsdt",
  "bialswcndwcncwcnhtg",
  "tbmladwshhcifaopptaod",
  "twwlnnlrwwshbicnfwtdh",
  "iifutlrtbdhttuwwtwfhhtfsna",
  "iirfutbhdttgtrbutfthdwtidttcfwtgtlfmodtwhhrttdsnhdivttnugshanbofatgotpbtpftpsnpfte",
]

// Types the keys and records the verdict, and then goes through any door that has opened.
fn Visitor.recite(edit self, keys: Str) -> Text {
  screen = @press("{keys} ")
  if screen.contains("swings open") { @press(" ") } else { screen }
}

fn Visitor.landmark(self, line: Size) -> Text {
  "The {look_of(7, @app.house.floors[0].route[line]).name()}"
}

test "the report on the Address has her two slips, and reciting those again clears them" {
  var visitor = settled_with(address, :sentences)
  _ = visitor.press("r")
  for keys in address_keys {
    _ = visitor.recite(keys.replace("wamo", "wazmo").replace("tpbtp", "tpbtzp"))
  }

  report = visitor.card("")
  expect report.starts_with("270 of 272 words right. {visitor.landmark(2)}, in the ")
  expect report.contains("We are [met] on a great battle-field of that war. {visitor.landmark(9)}")
  expect report.contains("of the people, by the [people], for the people, shall")
  expect report.count("[") == 2 and report.count(", in the ") == 2
  expect visitor.press(escape).contains("10 items, 0 due, 2 weak")

  dates = [visitor.item(2).schedule, visitor.item(9).schedule]
  expect visitor.press("w").contains("stop 1 of 2")
  _ = visitor.recite(address_keys[2])
  _ = visitor.recite(address_keys[9])
  expect visitor.card("") == "93 of 93 words right."
  expect [visitor.item(2).schedule, visitor.item(9).schedule] == dates
  _ = visitor.press(escape)
  expect visitor.press("w").contains("There are no weak words")
}

test "the report leaves out what she skips or places, and a miss counts though it wasn't due" {
  var visitor = settled_with(eight_planets)
  expect visitor.press("\r y y y y  y y y y ").contains("Every door is open")
  visitor.app.load("facts", "{eight_planets}9. Pluto")
  _ = visitor.recite("rmzercury")
  _ = visitor.press("ve{right}")
  for planet in "earth mars jupiter saturn uranus neptune".words() { _ = visitor.recite(planet) }

  expect visitor.card("").ends_with("as vividly as you can: 9. Pluto")
  expect visitor.card(" ")
    == "6 of 7 words right. {visitor.landmark(0)}, in the Drowsy Gallery 1. [Mercury]"
  expect walk.todays_walk(visitor.app.house, 100).map(stop => stop.line) == [0, 8]
  expect not rooms.survey(visitor.app.house, 0, 100)[0].is_open
}

test "there's no report unless a run-through has recorded a recital" {
  var visitor = settled_with(eight_planets)
  keys = each("r", "r\t", "r\t{backspace}y", "\rr\t ", "pr\t ")
  expect visitor.press(keys + escape).contains("Today's walk")
}

test "an item that she goes back to is reported in its place, once, and each recital counts" {
  var visitor = settled_with("a b c\nd e f\ng h i")
  report = visitor.card("r{right}\tef {left}d\tf {left}{left}ab\t {escape}")
  expect report.starts_with("6 of 9 words right.") and report.count(", in the ") == 2
  expect report.contains("a b [c] {visitor.landmark(1)}") and report.ends_with("[d] [e] f")
  expect visitor.item(1).weak_words == [1]
}

test "a long report scrolls, and takes none of the keys for outside" {
  var visitor = settled_with(List.filled_by(30, at => "fact{at}").join("\n"))
  top = visitor.press("r" + "\t ".repeat(30))
  expect top.contains("[fact0]") and not top.contains("[fact29]")
  expect visitor.press("\rprwx ") == top
  expect visitor.press(down.repeat(100)).contains("[fact29]")
  expect visitor.press(up.repeat(100)) == top
}

test "the report writes both of its large numbers alike" {
  var visitor = settled_with("word ".repeat(1000))
  _ = visitor.press("r")
  for _ in 0..1000 { visitor.app.press('w') }
  expect visitor.recite("").contains("1,000 of 1,000 words right")
}
