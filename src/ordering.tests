import random
import ./network { Position }

fn points_where(fixed: [Bool]) -> List<Point> {
  fixed.map(is_fixed => Point {
    line: 0,
    name: "",
    position: Position { east: 0.0, north: 0.0 },
    is_fixed,
  })
}

fn distances(pairs: [(Size, Size)]) -> List<Observation> {
  pairs.map(((from, to)) => {
    Observation { line: 1, measurement: :distance(from, to), written: "", value: 1.0, sigma: 1.0 }
  })
}

type Index = Size where it < 8

test "each new point comes once, however they're linked" (
  fixed: [Bool; 8],
  pairs: List<(Index, Index)>,
) {
  expected = List<Size>.filled_by(8, i => i).filter(i => not fixed[i])
  observations = distances(pairs.map(((from, to)) => (Size(from), Size(to))))
  expect order_new_points(points_where(fixed), observations).sorted() == expected
}

test "a shuffled traverse is put in line" {
  order = order_new_points(points_where([false; 5]), distances([(0, 4), (1, 3), (2, 4), (0, 3)]))
  expect order == [1, 3, 0, 4, 2] or order == [2, 4, 0, 3, 1]
}

// Adds up how far back in the order each point's earliest neighbor is. That's a quarter of the
// entries that the normal matrix keeps off its diagonal.
fn total_reach(order: [Size], pairs: [(Size, Size)]) -> Int {
  var place = List.filled(order.size, 0), reach = List.filled(order.size, 0)
  for k, point in order { place[point] = k }
  for (from, to) in pairs {
    (earlier, later) = (min(place[from], place[to]), max(place[from], place[to]))
    reach[later] = max(reach[later], later - earlier)
  }

  reach.sum()
}

// Each target is seen from its station and up to two of those before, and may be taped to the last
// target. Taken a station at a time, a target adds at most 4 to the total reach.
test "the matrix grows only in step with the number of targets at each station" (seed: u64) {
  var rng = random.new(seed), pairs = List<(Size, Size)>()
  (stations, targets, views) = (2 + rng.below(5), 100 + rng.below(100), 1 + rng.below(3))
  (is_traverse, tapes_in_ten) = (rng.below(2) == 0, rng.below(2) * rng.below(11))

  var names = List<Size>.filled_by(stations * (1 + targets), i => i)
  rng.shuffle(edit names)
  for station in 0..stations {
    if is_traverse and station > 0 { pairs.push((names[station - 1], names[station])) }
    first = stations + station * targets
    for target in first..first + targets {
      for seen_from in max(0, station + 1 - views)..=station {
        pairs.push((names[seen_from], names[target]))
      }

      if target > first and rng.below(10) < tapes_in_ten {
        pairs.push((names[target - 1], names[target]))
      }
    }
  }

  rng.shuffle(edit pairs)
  order = order_new_points(points_where(List.filled(names.size, false)), distances(pairs))
  expect total_reach(order, pairs) <= 10 * names.size
}

const side = 50

// Returns a grid's points and its lines, which go east, north and north-east. `names` has each
// point's index, row by row, and any that are left over are landmarks.
fn grid(names: [Size], edit rng: random.Rng) -> (List<Point>, List<(Size, Size)>) {
  var points = points_where(List.filled(names.size, false)), pairs = List<(Size, Size)>()
  for k, name in names {
    (row, column) = (k / side, k % side)
    if row >= side {
      points[name].position = Position { east: 200.0 * rng.normal(), north: 200.0 * rng.normal() }
      continue
    }

    points[name].position = Position { east: F64(column) + 0.2 * rng.float(), north: F64(row) }
    for (up, along) in [(0, 1), (1, 0), (1, 1)] {
      if max(row + up, column + along) < side { pairs.push((name, names[k + up * side + along])) }
    }
  }

  (points, pairs)
}

// A point's rows of the matrix reach back to its earliest neighbor. The solver's time for a column
// goes by the square of the number of rows that reach it.
fn solving_time(order: [Size], pairs: [(Size, Size)]) -> Int {
  var place = List.filled(order.size, 0), earliest = List.filled_by(order.size, k => k)
  for k, point in order { place[point] = k }
  for (from, to) in pairs {
    later = max(place[from], place[to])
    earliest[later] = min(earliest[later], min(place[from], place[to]))
  }

  var rows = List.filled(order.size, 0)
  for k, first in earliest {
    for column in first..k { rows[column] += 1 }
  }

  rows.sum(count => count * count)
}

test "a few long lines or landmarks add little to a grid's time, wherever they are" (seed: u64) {
  var rng = random.new(seed), names = List<Size>.filled_by(side * side + rng.below(11), i => i)
  rng.shuffle(edit names)
  (points, short) = grid(names, edit rng)
  (stations, landmarks) = (names[..side * side], names[side * side..])

  // With few ends to choose from, the lines make stars and primary networks.
  var ends = copy stations, pairs = copy short
  rng.shuffle(edit ends)
  ends.truncate(2 + rng.below(40))
  for _ in 0..rng.below(60) {
    pairs.push((ends[rng.below(ends.size)], ends[rng.below(ends.size)]))
  }

  for station in stations {
    if rng.choice(landmarks) is some(landmark) { pairs.push((station, landmark)) }
  }

  order = order_new_points(points, distances(pairs))
  expect order.sorted() == names.sorted()

  // Taken row by row, the plain grid has about `side` rows in each column.
  expect solving_time(order, pairs) < 2 * side.pow(4)
}
