// Traces the edges of the dough, both round the outside and round each hole.
import ./sheet { Patch, Sheet }

// Each item is a position in the sheet's points.
pub type Loop = List<Size>

// Tears can cut a sheet into pieces, so no one loop is its rim.
pub fn outline_of(dough: Sheet) -> List<Loop> { trace_loops(dough.unbroken(), dough.points.size) }

// Returns the loops that bound these patches. Each has the patches on its right.
fn trace_loops(patches: [Patch], point_count: Size) -> List<Loop> {
  var exits = open_edges(patches, point_count), loops = List<Loop>()
  for start in 0..point_count {
    var path = List<Size>(), at: Size = start
    while exits[at].pop() is some(next) {
      path.push(at)
      at = next
    }

    if not path.is_empty() { loops.push(path) }
  }

  loops
}

// Lists, for each point, where its open edges lead. An edge that two patches share runs both ways.
fn open_edges(patches: [Patch], point_count: Size) -> List<List<Size>> {
  var edges = List.filled(point_count, List<Size>())
  for patch in patches {
    edges[patch.a].push(patch.b)
    edges[patch.b].push(patch.c)
    edges[patch.c].push(patch.a)
  }

  List.filled_by(point_count, from => edges[from].filter(to => not edges[to].has(from)))
}
