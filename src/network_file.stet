// Reads a network file. README.md describes the format.
import ./network { Measurement, Network, Observation, Point, Position, Unit }

pub data InvalidLine { line: Int, message: Text }

// What's wrong with a line, before its number is known.
type Mistake { message: Text }

type Builder { network: Network, index_by_name: Map<Text, Size> }

pub fn parse(text: Str) -> Network {
  var builder = Builder { network: Network { points: [], observations: [] }, index_by_name: Map() }

  // Points are read first, so that they can be declared anywhere in the file.
  for_each_record(text, (line, words) => if declares_point(words) {
    builder.add_point(line, words)
  })

  for_each_record(text, (line, words) => {
    if not declares_point(words) { builder.add_observation(line, words) }
  })

  take builder.network
}

fn for_each_record(text: Str, handle: fn(Int, [Str]) fails Mistake) {
  for index, line in text.trim_prefix("\u{feff}").lines() {
    words = line.cut('#').0.words().list()
    if words.is_empty() { continue }
    handle(index + 1, words) catch mistake {
      fail InvalidLine { line: index + 1, message: mistake.message }
    }
  }
}

fn declares_point(words: [Str]) -> Bool { words is ["fixed" | "point", ..] }

fn Builder.add_point(edit self, line: Int, words: [Str]) {
  [kind, name, east, north] = words
    else fail Mistake { message: "expected: {words[0]} NAME EAST NORTH" }

  if name.chars.any(char => char.is_unsafe_to_print()) {
    fail Mistake { message: "a name can't have a control character in it" }
  }

  if @index_by_name.has(name) { fail Mistake { message: "point {name} is declared twice" } }

  position = Position { east: parse_number(east), north: parse_number(north) }
  @index_by_name[name] = @network.points.size
  @network.points.push(Point { line, name, position, is_fixed: kind == "fixed" })
}

fn Builder.add_observation(edit self, line: Int, words: [Str]) {
  observation = match words {
    ["distance", from, to, length, sigma] => {
      measurement = Measurement.distance(@find(from), @find(to))
      new_observation(line, measurement, length, parse_positive(length), sigma)
    }
    ["angle", station, backsight, foresight, angle, sigma] => {
      measurement = Measurement.angle(@find(station), @find(backsight), @find(foresight))
      radians = parse_angle(angle)
        else fail Mistake { message: "{angle} isn't an angle from 0-00-00 to 359-59-59.9" }

      new_observation(line, measurement, angle, radians, sigma)
    }
    ["distance", ..] => fail Mistake { message: "expected: distance FROM TO METRES SIGMA_MM" }
    ["angle", ..] => fail Mistake { message: "expected: angle AT FROM TO D-M-S SIGMA_SECONDS" }
    else => fail Mistake { message: "a line begins with fixed, point, distance or angle" }
  }

  @network.observations.push(observation)
}

fn Builder.find(self, name: Str) -> Size {
  @index_by_name.get(name) else fail Mistake { message: "point {name} isn't declared" }
}

fn new_observation(
  line: Int,
  measurement: Measurement,
  written: Str,
  value: F64,
  sigma: Str,
) -> Observation {
  points = measurement.points()
  if Set.of(points).size < points.size { fail Mistake { message: "it names one point twice" } }

  scale = measurement.unit().scale
  Observation { line, measurement, written, value, sigma: parse_positive(sigma) * scale }
}

fn parse_number(word: Str) -> F64 {
  if word.to_float() is some(number) and number.is_finite() { return number }
  fail Mistake { message: "{word} isn't a number" }
}

fn parse_positive(word: Str) -> F64 {
  number = parse_number(word)
  if number <= 0.0 { fail Mistake { message: "{word} isn't above zero" } }
  number
}

// Reads degrees, minutes and seconds, as in 63-26-05.8, and returns radians. A plain number is
// refused, since 63.2605 means different angles to different instruments.
fn parse_angle(word: Str) -> F64? {
  parts = word.split('-').list()
  [first, second, third] = parts else return none
  degrees = try first.parse_digits(10)
  minutes = try second.parse_digits(10)
  seconds = try third.to_float()
  if degrees >= 360 or minutes >= 60 or not (0.0 <= seconds < 60.0) { return none }
  (F64(degrees * 3600 + minutes * 60) + seconds) * Unit.arcsecond.scale
}
