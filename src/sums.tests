// Sums of money that look like a year, a day or a time, from the markup to the results.
import ./results { notices_for, parish }

test "a sum on its own line is imported, and is no year" {
  sheet = """
    {notices_for(15)}<p>Flowers by Ann.</p><p>The fete raised:</p><p>£2013</p>
    <p>Supper on Saturday 5 October at 7pm.</p>
    """
  fees = "<h1>Fees</h1><p>Wedding</p><p>£2000</p><p>Funeral</p><p>£2100</p><p>Ask Ann.</p>"
  found = parish([("notices/2019-09-15.html", sheet), ("fees.html", fees)])
  expect found.of("Supper") == ["event 2019-10-05 19:00"] and found.of("£2013") == ["notice"]
  expect found.of("<p>£2000</p><p>Funeral</p><p>£2100</p>") == ["standing"]
  expect found.totals() == (2, 1, 2, 6)
}
