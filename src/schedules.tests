// An event's days and times, among the other numbers and words that a page puts beside them.
import ./results { Results, results }

fn sheet_with(text: Str) -> Results { results([("2019-09-01.html", "<h3>Talk</h3><p>{text}")]) }

test "the number of a session isn't its day" {
  found = sheet_with("Session 1 - Wednesday 16 October 2019 at 7pm")
  expect found.of("") == ["event 2019-10-16 19:00"] and found.entries[0].end_date is none
}
