// What's wrong with the dough, where it has cost a word or the third star.
import ../rules/reading { Verdict }
import ./colors { blue, red }

// A cause's name is the word on its tag. The tint is for the part of a word that it lost, and a
// stronger one would be clipped on pale dough, and wash out the letters.
pub table Cause | color: Literal | tint: Literal {
  hole          | red            | "#ff5a6e"
  bare          | blue           | "#46e6e6"
  thick         | "#8a6425"      | "#f0ee6e"
}

pub table cause_of(verdict: Verdict) -> Cause? {
  :legible => none
  :torn    => :hole
  :bare    => :bare
  :thick   => :thick
}
