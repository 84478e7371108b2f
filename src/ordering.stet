// Numbers the points so that the envelope of the normal matrix is small, whatever their order in
// the file. This is Sloan's method: it sweeps across the network and keeps the front short. The
// front is the points that aren't numbered yet, but share an observation with one that is.
import ./network { Observation, Point }

type Node {
  neighbors: Set<Size>,  // The new points that share an observation with it, and itself.
  growth: Int,           // How many of those the front hasn't reached.
  distance: Int = 0,     // How many observations away the end of the sweep is.
  stage: Stage = :ahead,
}

type Stage = ahead | in_front | numbered

// Returns each point that isn't fixed, once.
pub fn free_points(points: [Point], observations: [Observation]) -> List<Size> {
  var nodes = nodes_of(points, observations), order = List<Size>()
  for index, point in points {
    if point.is_fixed or nodes[index].stage is :numbered { continue }

    // A search ends at an edge of the network, and one from there ends at the opposite edge.
    end = measure_from(index, edit nodes)
    start = measure_from(end, edit nodes)
    order.append(sweep(start, edit nodes))
  }

  order
}

fn nodes_of(points: [Point], observations: [Observation]) -> List<Node> {
  var linked = List.filled_by(points.size, i => Set<Size>.of([i]))
  for observation in observations {
    ends = observation.measurement.points().filter(end => not points[end].is_fixed)
    for end in ends { linked[end].extend(ends) }
  }

  linked.map(neighbors => Node { neighbors, growth: neighbors.size })
}

// Sets the distance of every point that's tied to `origin`, and returns one of the farthest.
fn measure_from(origin: Size, edit nodes: [Node]) -> Size {
  var found: List<Size> = [origin], seen = Set.of(found), next = 0
  nodes[origin].distance = 0
  while next < found.size {
    distance = nodes[found[next]].distance + 1
    for neighbor in nodes[found[next]].neighbors.keys() {
      if seen.has(neighbor) { continue }
      seen.add(neighbor)
      nodes[neighbor].distance = distance
      found.push(neighbor)
    }

    next += 1
  }

  found[next - 1]
}

// The lowest goes first. So a station waits for its targets, which would all join the front.
fn Node.cost(self) -> Int { 2 * @growth - @distance }

// Numbers every point that's tied to `start`. A point is queued again each time that its cost
// falls.
fn sweep(start: Size, edit nodes: [Node]) -> List<Size> {
  // `start` may be a station, so its neighbors have a chance to go first.
  candidates = nodes[start].neighbors.map(point => (nodes[point].cost(), point))
  var order = List<Size>(), queue = Heap.of(candidates, (a, b) => a < b)
  while queue.pop((a, b) => a < b) is some((_, point)) {
    if nodes[point].stage is :numbered { continue }
    for reached in nodes[point].neighbors.keys() {
      if nodes[reached].stage is not :ahead { continue }
      nodes[reached].stage = :in_front
      for neighbor in nodes[reached].neighbors.keys() {
        nodes[neighbor].growth -= 1
        queue.push((nodes[neighbor].cost(), neighbor), (a, b) => a < b)
      }
    }

    nodes[point].stage = :numbered
    order.push(point)
  }

  order
}
