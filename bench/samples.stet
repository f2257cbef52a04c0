// Invents names of about a hundred bytes. They look like chemistry, but needn't be real compounds.

import random

pub type Shape =
  | compounds  // One of three long stems, and then four substituents.
  | peptides   // Chains of two kinds of residue, which part from each other all along their length.
  | numbered   // One stem, and then a serial number.
  | identical  // The same name every time.

const stems: List<Text> = [
  "(2R,3S,4R,5R)-2-(6-amino-9H-purin-9-yl)-5-(hydroxymethyl)oxolan-",
  "(2R,3S,4R,5S)-2-(6-amino-9H-purin-9-yl)-5-(hydroxymethyl)oxolan-",
  "(2R,3S,4R,5R)-2-(6-amino-9H-purin-9-yl)-5-(hydroxyethyl)oxolan-",
]

const groups: List<Text> = [
  "amino", "bromo", "chloro", "ethoxy", "ethyl", "fluoro",
  "hydroxy", "methoxy", "methyl", "nitro", "phenyl", "propyl",
]

// Returns `count` names, each on a line of its own. They're the same on every run.
pub fn lines(shape: Shape, count: Size) -> Text {
  var rng = random.new(1), text = ""
  for _ in 0..count {
    add_name(shape, edit rng, edit text)
    text.push('\n')
  }

  text
}

fn add_name(shape: Shape, edit rng: random.Rng, edit text: Text) {
  match shape {
    :compounds => {
      text.add(stems[rng.below(stems.size)])
      for _ in 0..4 {
        text.add("{rng.between(1, 6)}-{groups[rng.below(groups.size)]}-")
      }

      text.add("ol")
    }
    :peptides => for _ in 0..25 {
      text.add(if rng.below(2) == 0 { "Ala-" } else { "Gly-" })
    }
    :numbered => text.add("{stems[0]}3-ol, screening library no. {rng.below(1_000_000_000)}")
    :identical => text.add("{stems[0]}1-amino-2-bromo-3-ethoxy-4-methyl-ol")
  }
}
