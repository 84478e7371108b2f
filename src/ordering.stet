// Numbers the points so that those which share an observation are close together, which keeps the
// envelope of the normal matrix narrow whatever their order in the file.
import ./network { Observation, Point }

// Returns each point that isn't fixed, once, in reverse Cuthill-McKee order.
pub fn free_points(points: [Point], observations: [Observation]) -> List<Size> {
  neighbors = neighbors_of(points, observations)
  var order = List<Size>(), is_placed = points.map(point => point.is_fixed)
  var is_scouted = copy is_placed
  for start in 0..points.size {
    if is_placed[start] { continue }

    // A search ends at an edge of the network, and one that begins there has narrower levels.
    edge = breadth_first(start, neighbors, edit is_scouted).last() else panic("it has its start")
    order.append(breadth_first(edge, neighbors, edit is_placed))
  }

  order.reversed()
}

// Each list has the least connected neighbors first.
fn neighbors_of(points: [Point], observations: [Observation]) -> List<List<Size>> {
  var linked = List.filled(points.size, Set<Size>())
  for observation in observations {
    ends = observation.measurement.points()
    for end in ends { linked[end].extend(ends) }
  }

  linked.map(set => set.keys().sorted_by(point => linked[point].size))
}

fn breadth_first(start: Size, neighbors: [List<Size>], edit is_seen: [Bool]) -> List<Size> {
  var found: List<Size> = [start], next = 0
  is_seen[start] = true
  while next < found.size {
    for neighbor in neighbors[found[next]] {
      if not replace(edit is_seen[neighbor], true) { found.push(neighbor) }
    }

    next += 1
  }

  found
}
