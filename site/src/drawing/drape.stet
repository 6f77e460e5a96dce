// How something limp hangs over the table. The cloth and the dough fall in the same folds.
import vectors { vec2, vec3 }
import ../rules/geometry { Vector }
import ../rules/recipe { Recipe }
import ./camera { Place }

pub fn table_corner(recipe: Recipe) -> Vector { recipe.table_top().size_mm() * 0.5 }

// Whatever is over the table stays just where it is, since that's where it's scored.
pub fn draped(flat: Vector, corner: Vector, folding: F64 = 1.0) -> Place {
  edge = flat.min(corner).max(corner * -1.0)
  overhang = (flat - edge).length()
  fold = folding * (flat.y.atan2(flat.x) * 23.0).sin() * min(overhang / 140.0, 1.0)
  hanging = edge + (flat - edge) * (0.5 + 0.07 * fold)
  vec3(hanging.x, hanging.y, -overhang * (0.62 - 0.08 * fold))
}

// Returns points all the way round a rectangle that's centered on the table.
pub fn border(corner: Vector, per_side: Int = 1) -> List<Vector> {
  corners = [corner * -1.0, vec2(corner.x, -corner.y), corner, vec2(-corner.x, corner.y)]
  List.filled_by(4 * per_side, i => {
    side = i / per_side
    corners[side].mix(corners[(side + 1) % 4], F64(i % per_side) / F64(per_side))
  })
}

pub fn rectangle(corner: Vector, height: F64 = 0.0) -> List<Place> {
  border(corner).map(point => vec3(point.x, point.y, height))
}

expect draped(vec2(-590.0, 370.0), vec2(600.0, 380.0)) == vec3(-590.0, 370.0, 0.0)
expect draped(vec2(700.0, 0.0), vec2(600.0, 380.0)) == vec3(650.0, 0.0, -62.0)
