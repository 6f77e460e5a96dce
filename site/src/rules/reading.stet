// Decides which words can be read through a sheet that's lying on the table.
import ./geometry { Point }
import ./recipe { Word }
import ./sheet { Patch, Sheet }

pub type Verdict = legible | torn | bare | thick

pub fn verdict_on(word: Word, dough: Sheet) -> Verdict {
  claim (result == :legible) == can_be_read(word, dough)

  // Nobody gets points for a word that has even a speck of itself in a hole or under thick dough.
  claim every patch in dough.patches {
    every speck: Point {
      if result == :legible
          and word.box.contains(speck)
          and (patch.is_torn or patch.is_too_thick(dough.points)) {
        not patch.shape(dough.points).contains(speck)
      }
    }
  }

  if dough.patches.any(patch => patch.is_torn and lies_on(patch, word, dough)) { return :torn }
  if not word.spots().all(spot => is_under_sheet(spot, dough)) { return :bare }
  is_hidden = dough.patches.any(patch => {
    patch.is_too_thick(dough.points) and lies_on(patch, word, dough)
  })

  if is_hidden { :thick } else { :legible }
}

fn lies_on(patch: Patch, word: Word, dough: Sheet) -> Bool {
  patch.shape(dough.points).touches(word.box)
}

fn is_under_sheet(spot: Point, dough: Sheet) -> Bool {
  dough.patches.any(patch => patch.shape(dough.points).contains(spot))
}

// The sheet covers the word, and all the dough that touches it is whole and thin enough.
pub spec fn can_be_read(word: Word, dough: Sheet) -> Bool {
  is_covered = every spot in word.spots() {
    any patch in dough.patches { patch.shape(dough.points).contains(spot) }
  }

  is_covered and every patch in dough.patches {
    if patch.shape(dough.points).touches(word.box) {
      not patch.is_torn and not patch.is_too_thick(dough.points)
    }
  }
}
