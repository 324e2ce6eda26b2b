// Which announcements are one entry, from the markup to the results.
import ./results { results }

test "the carols of two years' news pages are two entries" {
  source = "<h3>Carols</h3>On Christmas Eve at 4pm"
  found = results([("news2013.html", source), ("news2019.html", source)])
  expect found.entries.map(entry => entry.published) == ["2013", "2019"]
}
