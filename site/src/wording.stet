// Puts the game's numbers into words.
import ./rules/geometry { Vector }
import ./rules/line { Outcome }
import ./rules/score { Stars }
import ./rules/toss { Bearing }

pub table side(bearing: Bearing) -> Str {
  23..=67   => "far right"
  68..=112  => "right"
  113..=157 => "near right"
  158..=202 => "near side"
  203..=247 => "near left"
  248..=292 => "left"
  293..=337 => "far left"
  else      => "far side"
}

pub table praise(stars: Stars) -> Str {
  0 => "Dumplings, perhaps"
  1 => "It will do for family"
  2 => "Every word!"
  3 => "Oma is speechless"
}

// This rounds down, so that a figure is always on the same side of a limit as the dough is.
pub fn millimeters(microns: Int) -> Text { "{microns / 1000}.{(microns % 1000 / 10).zero_pad(2)}" }

expect millimeters(299) == "0.29" and millimeters(1050) == "1.05"

pub fn centimeters(size_mm: Vector) -> Text {
  "{(size_mm.x / 10.0).to_fixed(0)} × {(size_mm.y / 10.0).to_fixed(0)} cm"
}

pub fn outcome(noted: Outcome) -> Text {
  match noted {
    :tore(count) => "{count.with_noun("patch", "patches")} torn"
    :thinnest(microns) => "{microns / 1000}.{(microns % 1000).zero_pad(3)} mm"
    :nothing_whole => "nothing whole"
  }
}

expect outcome(:thinnest(100)) == "0.100 mm" and outcome(:thinnest(1005)) == "1.005 mm"
