// A thing to be learned.
import ./landmarks { Landmark }
import ./schedule { Day, Schedule }
import ./words

pub data Item {
  floor: Size,  // which list it belongs to
  text: Text,
  reminder: Text = "",
  schedule: Schedule? = none,   // none until she has placed it, by seeing it at its landmark
  weak_words: List<Size> = [],  // the slips of its last recorded recital, as positions in its words
}

// These are words of the text, each once and in order.
pub fn are_words_of(text: Str, positions: [Size]) -> Bool {
  last = positions.last() else return true
  last < words.count(text) and every at in 1..positions.size { positions[at - 1] < positions[at] }
}

// Each item is kept under its landmark, so a landmark can't hold two.
pub type Items = Map<Landmark, Item>

pub fn Item.is_new(self) -> Bool { @schedule is none }

pub fn Item.is_due(self, today: Day) -> Bool {
  schedule = @schedule else return true
  schedule.is_due(today)
}

// What she'd read along a route.
pub spec fn wording(items: Items, route: [Landmark]) -> [Text] {
  route.map(landmark => items.get(landmark)?.text else "")
}

pub fn texts_at(items: Items, route: [Landmark]) -> List<Text> {
  claim result == wording(items, route)

  route.map(landmark => items[landmark].text)
}
