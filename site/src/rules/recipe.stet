// Each recipe has its own ball of dough, and is printed on the cloth of its own table.
import json { Json }
import ./geometry { Box, microns_per_mm }
import ./rolling { Ball }

// The table's width and depth are in millimeters.
pub table Recipe | label: Str | title: Str        | width: Int | depth: Int {
  apple          | "Apple"    | "Apfelstrudel"    | 1200       | 760
  cheese         | "Cheese"   | "Topfenstrudel"   | 1400       | 660
  cherry         | "Cherry"   | "Weichselstrudel" | 1240       | 860
}

Recipe is Json

pub fn Recipe.next(self) -> Recipe { Recipe.all[(Int(self) + 1) % Recipe.all.size] }

pub table ball_for(recipe: Recipe) -> Ball {
  :apple  => Ball { grams: 330, seed: 4, lumpiness: 0.12 }
  :cheese => Ball { grams: 320, seed: 11, lumpiness: 0.18 }
  :cherry => Ball { grams: 360, seed: 7, lumpiness: 0.28 }
}

// No recipe uses a word twice, so there's no doubt about what it means for one to score once.
fn Recipe.lines(self) -> List<Text> {
  match self {
    :apple => [
      "Slice six tart apples, then toss",
      "with sugar, cinnamon and rum.",
      "Strew buttered crumbs, plump",
      "raisins, walnuts. Lift the cloth",
      "to roll it up. Bake until golden.",
    ]
    :cheese => [
      "Beat butter with sugar and four yolks.",
      "Stir in curds, sour cream, lemon zest.",
      "Fold whipped whites through, then roll",
      "it up. Bake for an hour. Serve warm.",
    ]
    :cherry => [
      "Stone two pounds of sour cherries.",
      "Toast ground nuts in butter and",
      "strew them over. Pile on the fruit",
      "with sugar, cloves, a little kirsch.",
      "Roll tightly, bake until crisp, then",
      "dust it white as new Alpine snow.",
    ]
  }
}

pub fn Recipe.table_top(self) -> Box {
  (right, bottom) = (@width * microns_per_mm / 2, @depth * microns_per_mm / 2)
  Box { left: -right, top: -bottom, right, bottom }
}

pub const type_size_mm = 74
const type_size = type_size_mm * microns_per_mm
const word_gap = type_size * 36 / 100

// The title goes in the wider margin, at the top.
const top_margin = 150 * microns_per_mm
const bottom_margin = 50 * microns_per_mm

// A word is drawn to fit its box, so a score doesn't depend on which fonts the player has.
pub data Word { text: Text, box: Box }

pub fn Recipe.words(self) -> List<Word> {
  (lines, top) = (@lines(), @table_top().top + top_margin)
  leading = (@table_top().bottom - bottom_margin - top) / lines.size
  var words = List<Word>()
  for row, line in lines {
    words.append(set_line(line, top + leading * row + leading / 2))
  }

  words
}

fn set_line(line: Str, middle: Int) -> List<Word> {
  texts = line.split(' ').list()
  var left = -(texts.sum(text => width_of(text) + word_gap) - word_gap) / 2
  var words = List<Word>()
  for text in texts {
    right = left + width_of(text)
    box = Box { left, top: middle - type_size / 2, right, bottom: middle + type_size / 2 }
    words.push(Word { text, box })
    left = right + word_gap
  }

  words
}

fn width_of(text: Str) -> Int { text.bytes.sum(letter_width) * type_size / 100 }

// These are hundredths of the type size, and are about right for any bold serif face.
table letter_width(letter: u8) -> Int {
  'i' or 'l' or ',' or '.'        => 27
  'f' or 'j' or 't'               => 34
  'c' or 'e' or 'r' or 's' or 'z' => 44
  'm' or 'w'                      => 78
  'A'..='Z'                       => 66
  else                            => 54
}
