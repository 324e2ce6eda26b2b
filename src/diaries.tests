// The diaries of weekly sheets and of news pages, from the markup to the results.
import ./results { Results, results, sheets }

const two_dates = "<p>Saturday 5 October - Harvest Supper, 7pm<p>Saturday 12 October - Quiz, 7.30pm"

test "the diary of sheets that are headed by a bare date is imported once" {
  found = sheets("<h1>Sunday # September 2019</h1><p>Flowers from house #<h2>Diary</h2>{two_dates}")
  expect found.of("October") == ["event 2019-10-05 19:00 x2", "event 2019-10-12 19:30 x2"]
  expect found.of("September") == [] and found.rows.size == 13
  expect found.entries.flat_map(entry => entry.dates_mentioned).all(date => date.month == 10)
}

test "a sheet's date is the day of its services, and not of its diary" {
  source = """
    <h1>Sunday # September 2019</h1><p>8am Holy Communion
    <h2>Diary</h2><p>Send dates to the office.
    <table>
    <tr><td>Sat 5 Oct<td>Coffee morning<td>10am
    <tr><td><td>Quiz<td>7.30pm
    <tr><td>Sat 12 Oct<td>Walk<td>10am
    </table>
    """
  found = sheets(source)
  expect found.of("") == [
    "event 2019-09-22 08:00",
    "notice x2",
    "event 2019-10-05 10:00 x2",
    "event 2019-10-05 19:30 x2",
    "event 2019-10-12 10:00 x2",
    "event 2019-09-29 08:00",
  ]
  expect found.rows.size == 19
}

test "a date heading in a diary counts, even if it's the sheet's own day" {
  days = "<h3>Sunday # September</h3><p>Evensong at 6pm<h3>Sunday 6 October</h3><p>Evensong at 6pm"
  found = sheets("<h1>Sunday # September 2019</h1><p>Flowers from house #<h2>Diary</h2>{days}")
  expect found.of("Evensong")
    == ["event 2019-09-22 18:00", "event 2019-10-06 18:00 x2", "event 2019-09-29 18:00"]
  expect found.rows.size == 17
}
