// Decides which words can be read through a sheet that's lying on the table.
import ./cover { find_gap }
import ./geometry { Point }
import ./recipe { Word }
import ./sheet { Patch, Sheet }

pub type Verdict = legible | torn | bare | thick

pub fn verdict_on(word: Word, dough: Sheet) -> Verdict {
  claim (result == :legible) == can_be_read(word, dough)

  // The reason that's given for a lost word is true.
  claim (result == :torn) == any patch in dough.patches {
    patch.is_torn and patch.shape(dough.points).touches(word.box)
  }

  claim result == :torn or (result == :bare) == not dough.covers(word.box)

  // Nobody gets points for a word that has even a speck in a hole, or under thick or folded dough.
  claim every patch in dough.patches {
    every speck: Point {
      if result == :legible and word.box.contains(speck) and not is_clear(patch, dough) {
        not patch.shape(dough.points).holds(speck)
      }
    }
  }

  if dough.patches.any(patch => patch.is_torn and lies_on(patch, word, dough)) { return :torn }
  if find_gap(word.box, dough.whole_shapes()) is not none { return :bare }
  is_hidden = dough.patches.any(patch => is_opaque(patch, dough) and lies_on(patch, word, dough))
  if is_hidden { :thick } else { :legible }
}

// A patch that's turned over is in a fold, where there's more than one layer. No toss is known to
// make one, but the flight isn't proved not to.
pub fn is_opaque(patch: Patch, dough: Sheet) -> Bool {
  patch.is_too_thick(dough.points) or patch.shape(dough.points).is_turned_over()
}

fn lies_on(patch: Patch, word: Word, dough: Sheet) -> Bool {
  patch.shape(dough.points).touches(word.box)
}

// The sheet covers the word, and all the dough that touches it is clear.
pub spec fn can_be_read(word: Word, dough: Sheet) -> Bool {
  dough.covers(word.box) and every patch in dough.patches {
    if patch.shape(dough.points).touches(word.box) { is_clear(patch, dough) }
  }
}

// The patch is whole, face up and thinner than 0.30 mm.
spec fn is_clear(patch: Patch, dough: Sheet) -> Bool {
  shape = patch.shape(dough.points)
  not patch.is_torn and not shape.is_turned_over() and 2 * patch.volume < 300 * shape.double_area()
}
