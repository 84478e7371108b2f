import ./adjustment { adjust }
import ./samples { bridge, usual }

// Its numbers were checked against a separate program, with dense matrices and numerical slopes.
const bridge_report: [u8] = embed "../test/bridge.report"

fn row_for(line: Int, report: Str) -> Text {
  rows = report.lines().map(row => row.words().list().join(" "))
  rows.first_where(row => row.starts_with("{line} ")) else panic("no row for line {line}")
}

test "the bridge's whole report matches the one that was checked separately" {
  expect render(bridge(), adjust(bridge(), []), usual) == bridge_report.utf8_lossy()
}

test "a rejected observation keeps its row" {
  report = render(bridge(), adjust(bridge(), [4]), usual)
  expect report.starts_with("Observations: 19  Rejected: 1  Unknowns: 8\nDegrees of freedom: 11 ")
  expect row_for(16, report) == "16 distance B D 737.931 rejected"
  expect row_for(31, report).ends_with("WORST")
}

test "an observation under the floor shows its numbers, but is untested" {
  report = render(bridge(), adjust(bridge(), []), Criteria { ..usual, floor: 0.6 })
  expect row_for(16, report) == "16 distance B D 737.931 -26.1 mm -11.87 0.535 untested"
  expect row_for(31, report) == "31 angle E D A 113-25-33.6 15.8 sec 9.68 0.664 WORST"
}

test "the heading and the marks follow the engineer's own numbers" {
  report = render(bridge(), adjust(bridge(), []), Criteria { critical: 7.5, floor: 0.42 })
  expect report.contains("\nCritical value: 7.5  Redundancy floor: 0.42\n")
  expect row_for(31, report).ends_with(" 9.68 0.664 high")
  expect row_for(17, report).ends_with(" 7.06 0.640")
  expect row_for(18, report).ends_with(" 3.07 0.418 untested")
}

test "with no degree of freedom, there's no standard deviation of unit weight" {
  survey = samples.network_of("fixed A 0 0\nfixed B 100 0\n")
  expect render(survey, adjust(survey, []), usual).contains(" of unit weight: -\n")
}

test "zero has no sign" {
  expect decimal(-0.04, 1) == "0.0" and decimal(-0.06, 1) == "-0.1" and decimal(2.5, 2) == "2.50"
}

test "a freed point gets the report of a file in which it's new, and is marked" {
  (index, name) = each((0, "A"), (2, "C"))
  survey = samples.network_of(samples.disturbed)
  edited = samples.network_of(samples.disturbed.replace("fixed {name}", "point {name}"))

  report = render(survey, adjust(survey, [3], [index]), usual)
  expect report.replace("  freed\n", "\n") == render(edited, adjust(edited, [3]), usual)
  expect report.lines().filter(row => row.ends_with("freed")).map(row => copy row[..1]) == [name]
}
