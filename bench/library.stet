// Invents a combinatorial library: each name is a stem, and then four or five substituents. All of
// them together are just over ten million names, of about a hundred bytes.

import random

pub type Order =
  | shuffled
  | enumerated  // As nested loops over the stems and substituents would list them.
  | catalogued  // Sorted, apart from the last 1%, which are new and in no order.

const stems: List<Text> = [
  "(2R,3S,4R,5R)-2-(6-amino-9H-purin-9-yl)-5-(hydroxymethyl)oxolan",
  "N-[4-(4-methylpiperazin-1-yl)phenyl]-7H-pyrrolo[2,3-d]pyrimidin",
  "(2R,3S,4R,5R)-2-(6-amino-9H-purin-9-yl)-5-(sulfanyl)oxolan",
]

const substituents: List<Text> = [
  "-methyl", "-ethyl", "-propyl", "-isopropyl", "-butyl", "-cyclopropyl", "-phenyl", "-benzyl",
  "-fluoro", "-chloro", "-bromo", "-trifluoromethyl", "-hydroxy", "-methoxy", "-ethoxy", "-amino",
  "-dimethylamino", "-nitro", "-cyano", "-carboxy",
]

// One name in this many is a duplicate of an earlier one.
const duplicate_odds = 50

// Returns `count` names, each on a line of its own. They're the same on every run.
pub fn lines(order: Order, count: Size) -> Text {
  var rng = random.new(1)
  var numbers = List.filled_by(count, at => {
    if rng.below(duplicate_odds) == 0 { rng.below(at + 1) } else { at }
  })

  if order is not :enumerated { rng.shuffle(edit numbers) }

  var text = ""
  for number in numbers { add_line(number, edit text) }
  if order is not :catalogued { return text }

  var names = text.lines(), catalogue = ""
  names[..count - count / 100].sort_by(name => name)
  for name in names { catalogue.add("{name}\n") }
  catalogue
}

// Each name with four substituents is followed by the names that add a fifth to it.
fn add_line(number: Int, edit text: Text) {
  choices = substituents.size
  (family, fifth) = (number / (choices + 1), number % (choices + 1))
  text.add(stems[family / choices.pow(4) % stems.size])
  for place in reverse 0..4 {
    text.add(substituents[family / choices.pow(place) % choices])
  }

  if fifth > 0 { text.add(substituents[fifth - 1]) }
  text.push('\n')
}
