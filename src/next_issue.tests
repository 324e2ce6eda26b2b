// Lines that give the date of an issue that's still to come, from the markup to the results.
import ./results { notices_for, parish }

test "the date of the next newsletter is a notice, and dates nothing" {
  notices = "<p>Flowers by Ann.</p><p>Next newsletter: Sunday 6 October</p><p>Flowers wanted.</p>"
  found = parish([("notices/2019-09-15.html", "{notices_for(15)}{notices}")])
  expect found.of("Next newsletter") == ["notice"] and found.totals() == (3, 0, 1, 7)
  expect found.entries.filter_map(entry => entry.published) == List.filled(3, "2019-09-15")
}
