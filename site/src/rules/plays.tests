// Tosses, whole games and sheets, for the tests of the rules and of the page.
import vectors { vec2 }
import ./game { Game }
import ./recipe { Recipe }
import ./rolling { Ball, roll_out }
import ./score { Score }
import ./sheet { Patch, Sheet }
import ./toss { Bearing, Grip, Percent, Toss }

pub fn toss_of(lift: Percent, spin: Percent, reach: Percent, bearing: Bearing) -> Toss {
  Toss { lift, spin, grip: Grip { reach, bearing } }
}

// With no lift and no spin, this uses up a toss and leaves the dough as it was.
pub const still = toss_of(0, 0, 0, 90)

pub fn played(recipe: Recipe, tosses: [Toss]) -> Game {
  var game = Game(recipe)
  for toss in tosses {
    _ = game.toss(toss)
    while game.phase is :flying(_) { game.step() }
  }

  game
}

// A search found these. Any change to the flight is likely to need new ones.
pub fn perfect_tosses(recipe: Recipe) -> List<Toss> {
  choices = match recipe {
    :apple => [
      (80, 60, 45, 55), (100, 55, 85, 290), (45, 70, 80, 220), (70, 65, 55, 165), (50, 30, 5, 45),
    ]
    :cheese => [
      (75, 55, 30, 90), (85, 65, 40, 275), (85, 70, 65, 240), (100, 70, 65, 105), (30, 20, 0, 135),
    ]
    :cherry => [
      (45, 75, 80, 65), (80, 70, 50, 305), (60, 55, 40, 235), (90, 75, 75, 90), (10, 60, 20, 130),
    ]
  }

  choices.map(((lift, spin, reach, bearing)) => toss_of(lift, spin, reach, bearing))
}

// These are all but the last of the apple's perfect tosses, and then the one that's given.
pub fn opening_then(last: Toss) -> List<Toss> { perfect_tosses(:apple)[..4] + [last] }

pub fn final_score(game: Game) -> Score {
  :scored(result) = game.phase else panic("the game isn't over")
  result
}

// On the apple dough, the fourth of these tears one large hole, just right of the middle.
pub fn tearing_tosses() -> List<Toss> {
  List.filled(4, toss_of(40, 85, 0, 90)) + [toss_of(40, 25, 0, 90)]
}

// Fresh dough that has no lumps.
pub const disc = roll_out(Ball { grams: 300 })

// A round tear. Its middle is in steps of 2 mm, which reach across a fresh sheet.
pub data Bite { x: i8, y: i8, radius_mm: u8 }

pub fn bitten(bites: [Bite]) -> Sheet {
  patches = disc.patches.map(patch => {
    middle = patch.shape(disc.points).middle()
    is_torn = bites.any(bite => {
      (middle - vec2(F64(bite.x), F64(bite.y)) * 2.0).length() < F64(bite.radius_mm)
    })

    Patch { ..patch, is_torn }
  })

  Sheet(disc.points, patches)
}
