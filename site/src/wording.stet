// Puts the game's numbers into words.
import ./rules/score { Stars }
import ./rules/toss { Bearing }

pub table side(bearing: Bearing) -> Str {
  23..=67   => "far right"
  68..=112  => "right"
  113..=157 => "near right"
  158..=202 => "near side"
  203..=247 => "near left"
  248..=292 => "left"
  293..=337 => "far left"
  else      => "far side"
}

pub table praise(stars: Stars) -> Str {
  0 => "Dumplings, perhaps"
  1 => "It will do for family"
  2 => "Every word!"
  3 => "Oma is speechless"
}
