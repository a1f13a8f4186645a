// Shows an item with some of its words marked.
import extra/tui { Run, Style }
import ./words

// The brackets show on any terminal, and the underline tells them from the item's own.
const marked = Style { color: :yellow, bold: true, underline: true }

// `marks` are positions in the words of `text`.
pub fn runs(label: Str, text: Str, marks: [Size], style: Style) -> List<Run> {
  var plain = if label.is_empty() { "" } else { "{label} " }
  if marks.is_empty() { return [Run { text: plain + text, style }] }

  var runs = List<Run>()
  wanted = Set.of(marks)
  for at, word in words.cut(text) {
    if wanted.has(at) {
      runs.push(Run { text: plain + word.before, style })
      runs.push(Run { text: "[{word.spelling}]", style: marked })
      plain = word.after
    } else {
      plain.add(word.text())
    }
  }

  runs + [Run { text: plain, style }]
}

expect runs("2.", "To be, or “not” to be!", [1, 3], Style {}).map(run => run.text).join("")
  == "2. To [be], or “[not]” to be!"
