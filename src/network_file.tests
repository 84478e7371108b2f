import math { pi }

const points = "fixed A 0 0\nfixed B 100 0\npoint P 50 -80.5\n"

fn mistake_in(line: Str) -> Text {
  _ = parse("{points}{line}") catch e { return "{e.line}: {e.message}" }
  "none"
}

test "points and observations are read in metres and radians" {
  parsed = parse("{points}distance A P 94.760 3\nangle A B P 90-00-00 2")
  expect parsed.points[2] == Point {
    line: 3,
    name: "P",
    position: Position { east: 50.0, north: -80.5 },
    is_fixed: false,
  }

  expect parsed.unknowns() == 2

  expect parsed.observations[0] == Observation {
    line: 4,
    measurement: :distance(0, 2),
    written: "94.760",
    value: 94.76,
    sigma: 0.003,
  }

  angle = parsed.observations[1]
  expect parsed.describe(angle.measurement) == "angle A B P"
  expect angle.value.is_near(pi / 2.0, 1e-15) and angle.sigma.is_near(9.696274e-6, 1e-12)
}

test "comments, blank lines, CR LF, a byte-order mark and late points are accepted" {
  parsed = parse("\u{feff}# Site\r\n\r\ndistance\tA  P 5 3 # windy\r\n{points}")
  expect parsed.observations.map(observation => observation.line) == [3]
}

test "an angle has degrees, minutes and seconds" {
  expect parse_angle("0-00-00") == 0.0
  expect (parse_angle("359-30-36.0") else 0.0).to_degrees().is_near(359.51, 1e-12)

  bad = each("63.2605", "360-00-00", "1-60-00", "1-00-60", "-1-00-00", "1-00", "1-00-", "1.5-0-0")
  expect parse_angle(bad) is none
}

test "a mistake is reported with its line" {
  expect mistake_in("point A 1 1") == "4: point A is declared twice"
  expect mistake_in("fixed C 1") == "4: expected: fixed NAME EAST NORTH"
  expect mistake_in("point C 1 nan") == "4: nan isn't a number"
  expect mistake_in("point C 1 1e999") == "4: 1e999 isn't a number"
  expect mistake_in("point \u{1b}[2J 1 1") == "4: a name can't have a control character in it"
  expect mistake_in("\ndistance A Q 5 3") == "5: point Q isn't declared"
  expect mistake_in("distance A P 5") == "4: expected: distance FROM TO METRES SIGMA_MM"
  expect mistake_in("distance A P -5 3") == "4: -5 isn't above zero"
  expect mistake_in("distance A P 5 0") == "4: 0 isn't above zero"
  expect mistake_in("angle A P P 5-00-00 2") == "4: it names one point twice"
  expect mistake_in("angle A B P 5 2") == "4: 5 isn't an angle from 0-00-00 to 359-59-59.9"
  expect mistake_in("angle A B 5-00-00 2") == "4: expected: angle AT FROM TO D-M-S SIGMA_SECONDS"
  expect mistake_in("height A 5") == "4: a line begins with fixed, point, distance or angle"
}
