// Numbers the points so that the envelope of the normal matrix is small, whatever their order in
// the file. This is Sloan's method: it sweeps across the network and keeps the front short. The
// front is the points that aren't numbered yet, but share an observation with one that is.
//
// A long line is a short cut, which opens a second front wherever it leads. So the sweep is also
// tried with one end of each such line set aside, and the cheapest order is kept.
import ./geometry
import ./network { Observation, Point }

// Up to this many new points are quick to solve in any order, so one sweep will do.
const few_points = 1000

// With a front of this many points, a search for a better order costs about as much as it saves.
const short_front = 40

type Node {
  neighbors: Set<Size>,  // The new points that share an observation with it, and itself.
  growth: Int,           // How many of those the front hasn't reached.
  distance: Int = 0,     // How many observations away the end of the sweep is.
  stage: Stage = :ahead,
}

type Stage = ahead | in_front | numbered

type Line { from: Size, to: Size, metres: F64 }

// Returns each point that isn't fixed, once, in the order that the solver should take them.
pub fn order_new_points(points: [Point], observations: [Observation]) -> List<Size> {
  links = links_of(points, observations)
  var best = order_around(Set(), points, links), least = work(best, links)
  if best.size <= few_points or least <= best.size * short_front.pow(2) { return best }

  for ends in ends_of_long_lines(points, links) {
    order = order_around(ends, points, links)
    needed = work(order, links)
    if needed < least { (best, least) = (order, needed) }
  }

  best
}

// Returns each point's `neighbors`.
fn links_of(points: [Point], observations: [Observation]) -> List<Set<Size>> {
  var links = List.filled_by(points.size, i => Set<Size>.of([i]))
  for observation in observations {
    ends = observation.measurement.points().filter(end => not points[end].is_fixed)
    for end in ends { links[end].extend(ends) }
  }

  links
}

// Adds up the square of the front's size at each point, which is what the time to solve goes by.
fn work(order: [Size], links: [Set<Size>]) -> Int {
  var reached = List.filled(links.size, false), front = 0, total = 0
  for point in order {
    for neighbor in links[point] {
      if not replace(edit reached[neighbor], true) { front += 1 }
    }

    front -= 1
    total += front * front
  }

  total
}

// Returns the sets of points to try setting aside. Each has an end of every line above some length,
// which halves from one to the next. Once that takes a tenth of the points, the lines are ordinary.
fn ends_of_long_lines(points: [Point], links: [Set<Size>]) -> List<Set<Size>> {
  var lines = List<Line>()
  for from, neighbors in links {
    for to in neighbors {
      if to <= from { continue }
      metres = geometry.length(points[from].position, points[to].position)
      lines.push(Line { from, to, metres })
    }
  }

  lines.sort_by(line => -line.metres)
  var choices = List<Set<Size>>(), ends = Set<Size>(), limit = F64.infinity()
  for line in lines {
    if ends.has(line.from) or ends.has(line.to) { continue }
    if line.metres < limit {
      if not ends.is_empty() { choices.push(ends) }
      limit = line.metres / 2.0
    }

    // The busier end, such as a landmark, is likely to account for other long lines too.
    ends.add(if links[line.from].size > links[line.to].size { line.from } else { line.to })
    if ends.size > points.size / 10 { return choices }
  }

  choices + [ends]
}

// Sweeps the network without the points in `aside`, and puts each of those after its last neighbor.
// It then adds just itself to the front, and its neighbors join only as the sweep comes to them.
fn order_around(aside: Set<Size>, points: [Point], links: [Set<Size>]) -> List<Size> {
  var nodes = links.map(linked => {
    neighbors = linked.difference(aside)
    Node { neighbors, growth: neighbors.size }
  })

  var order = List<Size>()
  for index, point in points {
    if point.is_fixed or aside.has(index) or nodes[index].stage is :numbered { continue }

    // A search ends at an edge of the network, and one from there ends at the opposite edge.
    end = measure_from(index, edit nodes)
    start = measure_from(end, edit nodes)
    order.append(sweep(start, edit nodes))
  }

  var place = List.filled(points.size, order.size)
  for k, point in order { place[point] = k }
  for point in aside {
    place[point] = nodes[point].neighbors.map(neighbor => place[neighbor]).max() else order.size
  }

  (order + aside.keys()).sorted_by(point => place[point])
}

// Sets the distance of every point that's tied to `origin`, and returns one of the farthest.
fn measure_from(origin: Size, edit nodes: [Node]) -> Size {
  var found: List<Size> = [origin], seen = Set.of(found), next = 0
  nodes[origin].distance = 0
  while next < found.size {
    distance = nodes[found[next]].distance + 1
    for neighbor in nodes[found[next]].neighbors.keys() {
      if seen.has(neighbor) { continue }
      seen.add(neighbor)
      nodes[neighbor].distance = distance
      found.push(neighbor)
    }

    next += 1
  }

  found[next - 1]
}

// The lowest goes first. So a station waits for its targets, which would all join the front.
fn Node.cost(self) -> Int { 2 * @growth - @distance }

// Numbers every point that's tied to `start`. A point is queued again each time that its cost
// falls.
fn sweep(start: Size, edit nodes: [Node]) -> List<Size> {
  // `start` may be a station, so its neighbors have a chance to go first.
  candidates = nodes[start].neighbors.map(point => (nodes[point].cost(), point))
  var order = List<Size>(), queue = Heap.of(candidates, (a, b) => a < b)
  while queue.pop((a, b) => a < b) is some((_, point)) {
    if nodes[point].stage is :numbered { continue }
    for reached in nodes[point].neighbors.keys() {
      if nodes[reached].stage is not :ahead { continue }
      nodes[reached].stage = :in_front
      for neighbor in nodes[reached].neighbors.keys() {
        nodes[neighbor].growth -= 1
        queue.push((nodes[neighbor].cost(), neighbor), (a, b) => a < b)
      }
    }

    nodes[point].stage = :numbered
    order.push(point)
  }

  order
}
