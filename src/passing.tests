// Repeats that go on after one of their dates has passed, from the markup to the results.
import ./results { notices_for, parish }

test "a supper is one event, before its deadline and after it" {
  supper = "<h3>Supper</h3><p>Saturday 19 October at 7pm. Book by 25 September.</p>"
  found = parish([
    ("notices/2019-09-15.html", "{notices_for(15)}<p>Flowers by Ann.</p>{supper}"),
    ("notices/2019-09-22.html", "{notices_for(22)}<p>Flowers by Bob.</p>{supper}"),
    ("notices/2019-09-29.html", "{notices_for(29)}<p>Flowers by Cal.</p>{supper}"),
  ])
  expect found.of("Supper") == ["event 2019-10-19 19:00 x3"] and found.totals() == (3, 1, 1, 12)
}
