// These tests run the real main on a simulated machine.
import json
import extra/tui
import server/scenarios {
  HostProcess, becomes_true, read_file, run_command, start_command, write_file,
}
import ./visitor

const saved_path = "/home/ann/.local/share/memory-house/house.json"

fn on_machine(scene: fn()) {
  files: List<(Str, [u8])> = [("lists/planets.txt", "Mercury\nVenus\n")]
  scenarios.run(main, autostart: false, settings: ["HOME=/home/ann", "TZ=UTC"], files: files, scene)
}

fn screen(program: HostProcess) -> Text {
  var pane = tui.Pane.new(80, 24, 0)
  _ = pane.push(program.terminal_output().bytes)
  pane.frame(0).text()
}

// Types the keys, and waits for the screen to show the text.
fn press(program: HostProcess, keys: Str, expected: Str) {
  program.type_text(keys)
  expect becomes_true(1s, () => screen(program).contains(expected))
}

fn open(arguments: Str, expected: Str) -> HostProcess {
  program = start_command(arguments, has_terminal: true)
  expect becomes_true(1s, () => screen(program).contains(expected))
  program
}

fn quit(program: HostProcess) {
  program.type_text("q")
  expect program.wait_for_exit(1s) == 0
}

fn expect_refusal(arguments: Str, message: Str) {
  outcome = run_command(arguments)
  expect outcome.exit_code == 1 and outcome.stderr.contains(message)
}

fn saved_house() -> House {
  json.decode<House>(read_file(saved_path) else panic("nothing is saved"))
}

expect ["a/b.c/speech.txt", "speech", ".plan", "act.1.txt"].map(path => list_name(path))
  == ["speech", "speech", ".plan", "act.1"]

test "a list is still there on the next visit, and can be updated" with scenarios {
  on_machine(() => {
    quit(open("lists/planets.txt", "planets: 2 added."))
    first = saved_house()
    quit(open("", "2 items"))

    write_file("lists/planets.txt", "Venus\nEarth\nMars\n")
    quit(open("lists/planets.txt", "planets: 2 added, 1 kept, 1 put away."))
    expect saved_house().seed == first.seed and saved_house().floors[0].route == [3, 5, 7]
  })
}

test "a house can't be open twice, but two houses can be open" with scenarios {
  on_machine(() => {
    first = open("", "quit")
    expect_refusal("lists/planets.txt", "already open in another window: {saved_path}")
    quit(open("--house other lists/planets.txt", "2 items"))
    expect read_file(saved_path) is none and read_file("other/house.json") is not none

    press(first, "", "quit")
    first.type_text("\x03")
    expect first.wait_for_exit(1s) == 130
  })
}

test "if any file can't be used, none is loaded" with scenarios {
  on_machine(() => {
    write_file("blank.txt", " \n")
    write_file("latin.txt", [0xe9])
    write_file("planets.md", "Pluto")
    expect_refusal("lists/planets.txt missing.txt", "no such file")
    expect_refusal("lists/planets.txt blank.txt", "nothing in it to learn")
    expect_refusal("lists/planets.txt latin.txt", "UTF-8")
    expect_refusal("lists/planets.txt planets.md", "would be called planets")
    expect read_file(saved_path) is none
  })
}

const sound_house = `{"seed":1,"floors":[`
  + `{"name":"a","route":[1,3],"labels":["",""]},{"name":"b","route":[9],"labels":[""]}],`
  + `"items":[[1,{"floor":0,"text":"x"}],[3,{"floor":0,"text":"y"}],[9,{"floor":1,"text":"z"}],`
  + `[11,{"floor":1,"text":"put away"}]]}`

test "a sound house is read" with scenarios {
  on_machine(() => {
    write_file(saved_path, sound_house)
    quit(open("", "3 new"))
  })
}

test "an older house opens with no weak words" with scenarios {
  on_machine(() => {
    write_file(saved_path, sound_house)
    quit(open("lists/planets.txt", "5 new"))
    expect saved_house().items.all((_, item) => item.weak_words.is_empty())
  })
}

test "a damaged house is left as it is" with scenarios {
  (sound, broken, reason) = each(
    (sound_house, "", "must be JSON"),
    (
      sound_house,
      `{"seed":1,"floors":[{"name":"a","route":[1],"labels":[""]}]}`,
      "the route of a passes landmark 1, which has no item",
    ),
    ("[1,3]", "[1,1]", "the route of a passes landmark 1 twice"),
    ("[1,3]", "[1,3,3]", "the route of a passes landmark 3 twice"),
    ("[1,3]", "[1,9]", "the route of a passes landmark 9, whose item belongs to b"),
    ("[1,3]", "[1,11]", "the route of a passes landmark 11, whose item belongs to b"),
    (`"name":"b"`, `"name":"a"`, "two lists are called a"),
    (`[11,{"floor":1`, `[11,{"floor":2`, "the item at landmark 11 is on floor 2, which is missing"),
    ("[11,", "[9,", "two items are at landmark 9"),
    (`"route":[9]`, `"route":[9],"full_route":[9]`, "the full_route of b leaves out landmark 11"),
    (
      `"route":[9]`,
      `"route":[9],"full_route":[9,11,9]`,
      "the full_route of b passes landmark 9 twice",
    ),
    (
      `"route":[9]`,
      `"route":[9],"full_route":[9,11,1]`,
      "the full_route of b passes landmark 1, whose item belongs to a",
    ),
    (
      `"route":[9]`,
      `"route":[9],"full_route":[9,11,2]`,
      "the full_route of b passes landmark 2, which has no item",
    ),
    (`"text":"y"`, `"text":"y","weak_words":[1]`, "the weak_words at landmark 3 aren't"),
    (`"text":"y"`, `"text":"y y","weak_words":[0,0]`, "the weak_words at landmark 3 aren't"),
    (`"text":"y"`, `"text":"y y","weak_words":[1,0]`, "the weak_words at landmark 3 aren't"),
    (`"text":"y"`, `"text":"y","weak_words":[-1]`, "weak_words"),
    (`["",""]`, `[""]`, "floors[0]"),
    (`"seed":1`, `"seed":1,"attic":[]`, "a newer one may have saved it"),
  )

  damaged = sound_house.replace(sound, broken)
  on_machine(() => {
    write_file(saved_path, damaged)
    expect_refusal("lists/planets.txt", "\"{saved_path}\" can't be read")
    expect_refusal("", reason)
    expect read_file(saved_path) == damaged
  })
}

// Every landmark and floor number in this house matters, so any change to one breaks a rule.
test "whichever number is damaged, the refusal gives the file and a landmark to look for"
    with scenarios {
  parts = (
    `{"seed":7,"floors":[{"name":"a","route":[#1#,#3#],"labels":["",""],"full_route":[#1#,#3#]},`
      + `{"name":"b","route":[#9#,#11#],"labels":["",""],"full_route":[#9#,#11#]}],"items":[`
      + `[#1#,{"floor":#0#,"text":"w"}],[#3#,{"floor":#0#,"text":"x"}],`
      + `[#9#,{"floor":#1#,"text":"y"}],[#11#,{"floor":#1#,"text":"z"}]]}`
  ).split('#').map(part => "{part}")
  at = 2 * each(0..16) + 1
  wrong = each("-1", "0", "1", "2", "3", "9")
  if parts[at] == wrong { return }
  damaged = parts[..at].join("") + wrong + parts[at + 1..].join("")

  // A wrong floor is found by its item's landmark.
  clues = if parts[at - 1].ends_with(`"floor":`) {
    [parts[at - 2], parts[at - 2]]
  } else {
    [parts[at], wrong]
  }

  on_machine(() => {
    write_file("elsewhere/house.json", damaged)
    outcome = run_command("--house elsewhere")
    expect outcome.exit_code == 1 and outcome.stderr.contains("elsewhere/house.json")
    message = outcome.stderr.replace(",", " ").replace("\n", " ")
    expect clues.any(clue => message.contains("landmark {clue} "))
    expect read_file("elsewhere/house.json") == damaged
  })
}

test "it says so if there's no terminal" with scenarios {
  on_machine(() => expect_refusal("", "can't use the terminal"))
}

test "each answer is saved at once, and what's recalled is due on a later day" with scenarios {
  on_machine(() => {
    program = open("lists/planets.txt", "2 new")
    press(program, "\r  \r y", "stop 2 of 2")
    scenarios.wait(1s)
    scenarios.power_loss()
    quit(open("", "1 to recall, 0 new"))

    // The screen notices the new day by itself.
    overnight = open("", "1 to recall")
    scenarios.move_clock(24h)
    expect becomes_true(2m, () => screen(overnight).contains("2 to recall"))
    quit(overnight)
  })
}

test "a save that fails is reported and tried again" with scenarios {
  on_machine(() => {
    program = open("lists/planets.txt", "2 new")
    scenarios.set_disk_fault(:full)
    press(program, "\r ", "Not saved")
    scenarios.set_disk_fault(:ok)
    expect becomes_true(5s, () => not screen(program).contains("Not saved"))
    expect not saved_house().items[1].is_new()

    scenarios.set_disk_fault(:full)
    press(program, " ", "Not saved")
    program.type_text("q")
    expect program.wait_for_exit(1s) == 1
    expect screen(program).contains("your latest work wasn't saved")
    scenarios.set_disk_fault(:ok)
    quit(open("", "1 to recall, 1 new"))
  })
}

// The disk is full until just before the end, so that only the last save can have kept her work.
test "her latest work is saved however she stops the program" with scenarios {
  ending = each("q", "\x03", "term", "hup", "int")
  on_machine(() => {
    program = open("lists/planets.txt", "2 new")
    scenarios.set_disk_fault(:full)
    press(program, "\r\rwings\r", "Not saved")
    scenarios.set_disk_fault(:ok)
    match ending {
      "term" => program.signal(:term)
      "hup" => program.signal(:hup)
      "int" => program.signal(:int)
      else => program.type_text(ending)
    }

    expect program.wait_for_exit(1s) is not none
    scenarios.power_loss()
    expect saved_house().items[1].reminder == "wings" and not saved_house().items[1].is_new()
  })
}

test "each refrain has its own reminder after the song is cut down on other visits" with scenarios {
  on_machine(() => {
    write_file("song.txt", "A\nR\nB\nR\nC\nR")
    program = open("song.txt", "6 new")
    press(program, "\r \rfirst\r \rsecond\r \rthird\r", "6 placed")
    quit(program)
    whole = saved_house()

    for (song, route) in [("A\nR", "[1, 3]"), ("A\nR\nC\nR", "[1, 3, 9, 11]")] {
      write_file("song.txt", song)
      quit(open("song.txt", "0 new"))
      expect "{saved_house().floors[0].route}" == route
    }

    write_file("song.txt", "A\nR\nB\nR\nC\nR")
    quit(open("song.txt", "0 new"))
    expect saved_house().floors == whole.floors and saved_house().items == whole.items
  })
}

test "a speech that was split by sentences stays that way" with scenarios {
  on_machine(() => {
    write_file("toast.txt", "Welcome. Raise your glasses.")
    quit(open("--split sentences toast.txt", "toast: 2 added."))
    write_file("toast.txt", "Welcome. Please stand. Raise\nyour glasses.")
    quit(open("toast.txt", "toast: 1 added, 2 kept, 0 put away."))
  })
}

// A visit adds a line and then places all three, so there are only five states that it can leave.
test "whatever fails during a visit, the house is whole afterwards" with scenarios {
  on_machine(() => {
    first = open("lists/planets.txt", "2 new")
    quit(first)
    write_file("lists/planets.txt", "Mercury\nVenus\nEarth\n")
    simulate(() => {
      program = start_command("lists/planets.txt", has_terminal: true)
      program.type_text("\r   q")
      if program.wait_for_exit(1m) == 0 {
        expect saved_house().items.all((_, item) => not item.is_new())
      }

      program.signal(:kill)
    })

    scenarios.power_loss()
    house = saved_house()
    marks = house.floors[0].route.map(at => if house.items[at].is_new() { "-" } else { "+" })
    expect marks.join("") is "--" | "---" | "+--" | "++-" | "+++"
    quit(open("lists/planets.txt", "3 items"))
  })
}

test "a day begins at her midnight" with scenarios {
  var due_days = List<Int?>()
  files: List<(Str, [u8])> = [("a.txt", "fact")]
  for setting in ["TZ=WEST+12", "TZ=EAST-12"] {
    scenarios.run(
      main,
      autostart: false,
      settings: ["HOME=/home/ann", setting],
      files: files,
      () => {
        program = open("a.txt", "1 new")
        press(program, "\r ", "1 placed")
        quit(program)
        due_days.push(saved_house().items[1].schedule?.due)
      },
    )
  }

  expect due_days[0].map(day => day + 1) == due_days[1]
}

test "a line can be added after the last landmark that a house can have" with scenarios {
  on_machine(() => {
    write_file(saved_path, sound_house.replace("[9", "[72057594037927936"))
    write_file("b.txt", "z\nnext")
    quit(open("b.txt", "b: 1 added, 1 kept"))
  })
}

test "Henry VIII doesn't correct Henry VII if he's added in a separate load" with scenarios {
  on_machine(() => {
    for (monarchs, notice) in [
      ("Richard III\nHenry VII", "2 added."),
      ("Richard III", "0 added, 1 kept, 1 put away."),
      ("Richard III\nHenry VIII", "1 added, 1 kept, 0 put away."),
    ] {
      write_file("kings.txt", monarchs)
      quit(open("kings.txt", notice))
    }

    expect saved_house().items[3].text == "Henry VII"
  })
}

test "a blank line brings back a sentence that a new one has joined" with scenarios {
  on_machine(() => {
    for (speech, route) in [
      ("Listen. We need plan B.", "[1, 3]"),
      ("Listen. We need plan B. It's ready.", "[1, 5]"),
      ("Listen. We need plan B.\n\nIt's ready.", "[1, 3, 7]"),
    ] {
      write_file("speech.txt", speech)
      quit(open("--split sentences speech.txt", "speech: "))
      expect "{saved_house().floors[0].route}" == route
    }
  })
}

const french = "le chat\nle chien\nla maison\n"
const spanish = "el gato\nel perro\nla casa\n"

test "another file with a list's name is refused, and none of the files is loaded" with scenarios {
  on_machine(() => {
    write_file("french/week1.txt", french)
    write_file("spanish/week1.txt", spanish)
    quit(open("french/week1.txt", "3 new"))
    before = read_file(saved_path)
    for words in ["called week1", "Rename the file to keep both", "remove the list with x first"] {
      expect_refusal("lists/planets.txt spanish/week1.txt", words)
      expect read_file(saved_path) == before
    }

    write_file("spanish/spanish1.txt", spanish)
    quit(open("spanish/spanish1.txt", "6 new"))
    expect saved_house().floors.map(floor => floor.name) == ["week1", "spanish1"]
  })
}

test "a list that's removed can be replaced, and can come back" with scenarios {
  on_machine(() => {
    write_file("french/week1.txt", french)
    write_file("spanish/week1.txt", spanish)
    program = open("french/week1.txt", "3 new")
    press(program, "\r\rwhiskers\r  ", "3 placed")
    press(program, "xy", "The house is empty")
    quit(program)

    quit(open("spanish/week1.txt", "0 to recall, 3 new"))
    expect saved_house().floors.size == 1
    quit(open("french/week1.txt", "3 to recall, 0 new"))
    expect saved_house().floors[0].route == [1, 3, 5]
    expect saved_house().items[1].text == "le chat"
      and saved_house().items[1].reminder == "whiskers"
  })
}

test "a correction is enough to make it the same list" with scenarios {
  on_machine(() => {
    write_file("week1.txt", "le caht noir et blanc")
    quit(open("week1.txt", "1 added"))
    write_file("week1.txt", "le chat noir et blanc")
    quit(open("week1.txt", "1 corrected"))
    expect saved_house().floors[0].route == [1]

    // Neither a line of another list nor its correction counts for this one.
    quit(open("lists/planets.txt", "2 added"))
    before = read_file(saved_path)
    write_file("lists/planets.txt", "Mercury\nVenus!\n")
    write_file("week1.txt", each("el gato", "Mercury"))
    expect_refusal("lists/planets.txt week1.txt", "called week1")
    expect read_file(saved_path) == before
  })
}

test "a list can be cut another way, though that changes every line" with scenarios {
  on_machine(() => {
    write_file("speech.txt", "We tried hard. We\nfailed. We go on.")
    quit(open("speech.txt", "2 added"))
    quit(open("--split sentences speech.txt", "3 added, 0 kept, 2 put away"))

    write_file("speech.txt", "Welcome.")
    expect_refusal("--split sentences speech.txt", "called speech")
    expect_refusal("speech.txt", "called speech")
  })
}

test "a dated line keeps its landmark when one date is removed and another is added"
    with scenarios {
  on_machine(() => {
    write_file("wars.txt", "1914. War begins\n1939. War begins")
    program = open("wars.txt", "2 new")
    press(program, "\r\rtrenches\r\rPoland\r", "2 placed")
    press(program, "\r n y", "1 recalled, 1 missed")
    quit(program)
    poland = saved_house().items[3]
    expect poland.reminder == "Poland" and poland.schedule != saved_house().items[1].schedule

    for (wars, route) in [
      ("1939. War begins", "[3]"),
      ("1939. War begins\n1950. War begins", "[3, 1]"),
      ("1939. War begins\n1950. War begins", "[3, 1]"),
    ] {
      write_file("wars.txt", wars)
      quit(open("wars.txt", "wars: "))
      expect "{saved_house().floors[0].route}" == route and saved_house().items[3] == poland
    }
  })
}

test "a route that passes a landmark twice is named, and so is the file" with scenarios {
  on_machine(() => {
    write_file("french/week1.txt", french)
    quit(open("french/week1.txt", "3 new"))
    saved = read_file(saved_path) else panic("nothing is saved")
    damaged = saved.replace(`"route":[1,3,5]`, `"route":[1,3,3]`)
    write_file(saved_path, damaged)
    expect_refusal("", saved_path)
    expect_refusal("", "week1 passes landmark 3 twice")
    expect read_file(saved_path) == damaged
  })
}

test "weak words are marked after a restart, and a verdict that she leaves isn't saved"
    with scenarios {
  on_machine(() => {
    write_file("speech.txt", visitor.address)
    keys = "fsz{visitor.first_sentence_keys[2..]}"
    placing = open("--split sentences speech.txt", "10 new")
    press(placing, "\r{" ".repeat(10)}", "10 placed")
    quit(placing)
    before = read_file(saved_path)

    leaving = open("", "10 to recall")
    press(leaving, "\rr{keys}", "Recalled, with 1 slip")
    press(leaving, "\x1b", "10 to recall")
    quit(leaving)
    expect read_file(saved_path) == before

    recording = open("", "10 to recall")
    press(recording, "\rr{keys} ", "stop 2 of 10")
    scenarios.wait(1s)
    scenarios.power_loss()

    program = open("", "9 to recall")
    press(program, "p", "What belongs here?")
    expect visitor.card_on(screen(program))
      == "What belongs here? Say it to yourself before you look."
    press(program, " ", "Four score [and] seven")
    expect visitor.card_on(screen(program)).count("[") == 1
    quit(program)
  })
}
