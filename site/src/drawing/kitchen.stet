// The room behind the table: a tiled floor, a sideboard, and a window on the mountains.
import browser
import vectors { vec2, vec3 }
import ./camera { Place, picture_height, picture_width }
import ./cloth { floor_height }
import ./drape { rectangle }
import ./painter { Painter }
import ./pantry

const wall_y = -980.0
const sideboard_y = -680.0
const sideboard_height = -100.0
const half_room = 4000.0
const tile_size = 360.0

pub fn draw_kitchen(painter: Painter) {
  draw_floor(painter)
  draw_wall(painter)
  draw_window(painter)
  draw_sideboard(painter)
  painter.standing_at(
    vec3(0.0, sideboard_y - 130.0, sideboard_height),
    () => pantry.draw_ingredients(painter),
  )
  painter.standing_at(on_wall(-900.0, 690.0), () => pantry.draw_pans(painter))
  painter.standing_at(on_wall(900.0, 440.0), () => pantry.draw_plates(painter))
}

fn on_wall(x: F64, height: F64) -> Place { vec3(x, wall_y, height) }

fn upright(left: F64, right: F64, bottom: F64, top: F64, y: F64 = wall_y) -> List<Place> {
  [vec3(left, y, top), vec3(right, y, top), vec3(right, y, bottom), vec3(left, y, bottom)]
}

fn draw_floor(painter: Painter) {
  painter.block("#5a3020", 0, 0, picture_width, picture_height)
  tile = rectangle(vec2(tile_size, tile_size) * 0.5, floor_height)
  for row in -2..8 {
    for column in -8..=8 {
      if (row + column) % 2 != 0 { continue }
      offset = vec3(F64(column), F64(row), 0.0) * tile_size
      painter.fill("#683a26", tile.map(corner => corner + offset))
    }
  }
}

fn draw_wall(painter: Painter) {
  painter.fill("#24463f", upright(-half_room, half_room, sideboard_height, 3000.0))
  for stripe in -12..12 {
    left = F64(stripe) * 240.0 + 60.0
    painter.fill("#284d45", upright(left, left + 120.0, sideboard_height, 3000.0))
  }
}

fn draw_window(painter: Painter) {
  frame = "#e8dcc0"
  painter.fill(frame, upright(-470.0, 470.0, 190.0, 990.0))
  painter.fill("#6aa6d6", upright(-435.0, 435.0, 225.0, 955.0))
  for (x, height, spread) in [(-190.0, 640.0, 245.0), (190.0, 560.0, 245.0), (20.0, 720.0, 330.0)] {
    (peak, left, right) =
      (on_wall(x, height), on_wall(x - spread, 225.0), on_wall(x + spread, 225.0))
    painter.fill("#566f96", [peak, right, left])
    painter.fill("#465c82", [peak, right, left.mix(right, 0.6)])
    painter.fill("#f3f7fb", [
      peak,
      peak.mix(right, 0.3),
      on_wall(x, height - 85.0),
      peak.mix(left, 0.3),
    ])
  }

  meadow = [(-435.0, 330.0), (-60.0, 270.0), (435.0, 350.0), (435.0, 225.0), (-435.0, 225.0)]
  painter.fill("#5c8f4e", meadow.map(((x, height)) => on_wall(x, height)))
  for x in [-150.0, 150.0] { painter.fill(frame, upright(x - 9.0, x + 9.0, 190.0, 990.0)) }
  for side in [-1.0, 1.0] {
    curtain = [
      (250.0, 1020.0), (560.0, 1020.0), (560.0, 140.0), (430.0, 140.0), (485.0, 400.0),
      (350.0, 640.0),
    ]
    painter.fill("#a8321f", curtain.map(((x, height)) => on_wall(side * x, height)))
  }
}

fn draw_sideboard(painter: Painter) {
  (left, right, top) = (-half_room, half_room, sideboard_height)
  painter.fill("#3a2015", upright(left, right, floor_height, top, y: sideboard_y))
  for door in -6..6 {
    x = F64(door) * 480.0
    painter.fill(
      "#47281a",
      upright(x + 30.0, x + 450.0, floor_height + 70.0, top - 110.0, y: sideboard_y),
    )
    painter.standing_at(
      vec3(x + 240.0, sideboard_y, top - 200.0),
      () => painter.oval("#b98f45", 0, 0, 13, 13),
    )
  }

  painter.fill("#7a4c28", upright(left, right, top - 45.0, top, y: sideboard_y))
  painter.fill("#a06c3c", [
    on_wall(left, top),
    on_wall(right, top),
    vec3(right, sideboard_y, top),
    vec3(left, sideboard_y, top),
  ])
}
