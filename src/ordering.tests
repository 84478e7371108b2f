import ./network { Position }

fn points_where(fixed: [Bool]) -> List<Point> {
  fixed.map(is_fixed => Point { name: "", position: Position { east: 0.0, north: 0.0 }, is_fixed })
}

fn distances(pairs: [(Size, Size)]) -> List<Observation> {
  pairs.map(((from, to)) => {
    Observation { line: 1, measurement: :distance(from, to), written: "", value: 1.0, sigma: 1.0 }
  })
}

type Index = Size where it < 8

test "each new point comes once, however they're linked" (
  fixed: [Bool; 8],
  pairs: List<(Index, Index)>,
) {
  expected = List<Size>.filled_by(8, i => i).filter(i => not fixed[i])
  observations = distances(pairs.map(((from, to)) => (Size(from), Size(to))))
  expect free_points(points_where(fixed), observations).sorted() == expected
}

test "a shuffled traverse is put in line" {
  order = free_points(points_where([false; 5]), distances([(0, 4), (1, 3), (2, 4), (0, 3)]))
  expect order == [1, 3, 0, 4, 2] or order == [2, 4, 0, 3, 1]
}
