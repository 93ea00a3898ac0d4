// Lays a table out and misprints it at random, and remembers which entry each word is.
import random
import ./designs
import ./editing
import ./measure

// A word of a table, and the spacing or comments after it. An entry has its `place`, as `fix` would
// name it.
pub data Piece { word: Text, after: Text, place: Text? }

// Takes a table apart, and spaces it out at random.
pub fn pieces_of(text: Str, edit rng: random.Rng) -> List<Piece> {
  var pieces = List<Piece>()
  for line in editing.lines_of(text) {
    comment = " # ½ {line.words.map(word => word.text).join(" ")}\n\n"
    for i, word in line.words {
      gaps: List<Text> = if i + 1 < line.words.size {
        [" ", "\t", "    "]
      } else {
        ["\n", "\r\n", comment]
      }

      place: Text? = if word.text == "-" { none } else { word.place }
      pieces.push(Piece { word: word.text, after: gaps[rng.below(3)], place })
    }
  }

  pieces
}

pub fn joined(pieces: [Piece]) -> Text { pieces.map(piece => piece.word + piece.after).join("") }

// Misprints some entries by a few inches or by feet, and gives some others a leading zero.
pub fn spoil(edit pieces: List<Piece>, edit rng: random.Rng) {
  for edit piece in pieces {
    place = piece.place else continue

    // The reader would refuse stations out of order, or a line that begins aft of the second.
    is_start = place.starts_with("end") and (place.ends_with(" stem") or place.ends_with(" 0"))
    errors: List<F64> = if place.starts_with("position") { [2.0] } else { [2.0, 5.0, 12.0, 120.0] }
    if not is_start and rng.below(12) == 0 {
      inches = measure.parse(piece.word).in_inches() + errors[rng.below(errors.size)]
      piece.word = designs.spell(inches) + ["", "+", "-"][rng.below(3)]
    }

    if rng.below(8) == 0 { piece.word = "0{piece.word}" }
  }
}

// Rewrites about half of the lengths, labels included, to the nearest millimeter. That's less than
// half a sixteenth away, so each still stands for the same sixteenth. A minus is left alone, since
// it would come back as a plus.
pub fn partly_metric(pieces: [Piece], edit rng: random.Rng) -> List<Piece> {
  var mixed = copy pieces
  for edit piece in mixed {
    length = measure.parse(piece.word) catch _ { continue }
    if length.shade is not :under and rng.below(2) == 0 {
      piece.word = "{(length.in_inches() * 25.4).round()}mm"
    }
  }

  mixed
}
