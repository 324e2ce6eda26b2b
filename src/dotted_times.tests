// Times such as "7.30", with no am, pm or "at", from the markup to the results.
import ./results { notices_for, parish }

test "a concert at 7.30 under two Saturdays is two events" {
  days = [5, 12].map(day => "<h2>Saturday {day} October 2019</h2><p>Concert, 7.30 in the hall.</p>")
  found = parish([("news.html", "<h1>News</h1>{days.join("")}")])
  expect found.of("Concert") == ["event 2019-10-05 19:30", "event 2019-10-12 19:30"]
  expect found.totals() == (0, 2, 1, 9)
}

test "a time with a point starts its event, and keeps a notice from growing" {
  supper = "<p><b>Supper:</b> Saturday 5 October at 7pm."
  first = "{notices_for(15)}<p>Flowers by Ann.{supper}<p>A scarf was found."
  second = "{notices_for(22)}<p>Flowers by Bob.{supper} Now starts 7.30.<p>The gate is mended."
  diary = """
    <h1>Diary</h1>
    <p>Saturday 19 October 2019 - Fair 10.00 - 12.30, lunch at 1pm</p>
    <p>Saturday 26 October 2019, 19.30 Concert</p>
    <p>Wednesday 30 October 2019 - Tea, tickets £7.50</p>
    <p>Thursday 31 October 2019 - Study of Luke 10.30</p>
    """
  found = parish([
    ("notices/2019-09-15.html", first),
    ("notices/2019-09-22.html", second),
    ("diary.html", diary),
  ])
  expect found.of("Supper") == ["event 2019-10-05 19:00", "event 2019-10-05 19:00"]
  expect found.of("October 2019")
    == ["event 2019-10-19 10:00", "event 2019-10-26 19:30", "event 2019-10-30", "event 2019-10-31"]
  expect found.entries.filter_map(entry => entry.end_time) == ["12:30"]
  expect found.texts_of("event_time").has("Saturday 26 October 2019, 19.30 Concert")
  expect found.totals() == (4, 6, 1, 21)
}
