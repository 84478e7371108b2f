import ./adjustment { adjust }
import ./samples { network_of }

// From A, the others are 300 m to the north, east and south. Readings begin on line 5.
const points = "fixed A 0 0\nfixed N 0 300\nfixed E 300 0\nfixed S 0 -300\n"

// Returns the line to check, if a good reading on the last line were proposed with this size.
fn line_to_check(readings: [Str], size: F64 = 1000.0) -> Int? {
  survey = network_of("{points}{readings.join(" 2\n")} 2\ndistance A S 300 2")
  fits = adjust(survey, []).fits
  index = try check_first(survey, Suspect { fit: fits[fits.size - 1], size }, fits)
  survey.observations[index].line
}

test "nothing is checked unless the proposal is over 100" {
  expect line_to_check(["distance A N 900"], 100.0) is none
  expect line_to_check(["distance A N 900"], 100.001) == 5
}

test "a distance's limit is a third of the value from the coordinates" {
  expect line_to_check(["distance A N {each("200", "400")}"]) is none
  expect line_to_check(["distance A N {each("199.999", "400.001")}"]) == 5
}

test "an angle's limit is 20°, the short way round" {
  for (angle, at_limit, beyond) in [
    ("A N E", "110-00-00", "110-00-00.1"),
    ("A N E", "70-00-00", "69-59-59.9"),
    ("A E N", "290-00-00", "290-00-00.1"),
    ("A E N", "250-00-00", "249-59-59.9"),
    ("N A S", "20-00-00", "20-00-00.1"),
    ("N A S", "340-00-00", "339-59-59.9"),
  ] {
    expect line_to_check(["angle {angle} {at_limit}"]) is none
    expect line_to_check(["angle {angle} {beyond}"]) == 5
  }
}

test "the largest multiple of its limit is taken, and the first of those that are equal" {
  alike = ["angle A N E 120-00-00", "angle A N E 60-00-00", "distance A N 450", "distance N S 300"]
  (first, second) = (alike[each(0..4)], alike[each(0..4)])
  expect line_to_check([first, second]) == 5
  expect line_to_check([first, "distance A E 450.001", second]) == 6
  expect line_to_check([first, second, "angle A E S 120-00-00.1"]) == 7
}

test "a side shot is compared too, though it has no normalized residual" {
  survey = network_of("{points}point P 50 0\nangle A N P 90-00-00 2\ndistance A P 164 2")
  fits = adjust(survey, []).fits
  expect fits[1].normalized is none
  expect check_first(survey, Suspect { fit: fits[0], size: 1000.0 }, fits) == 1
}
