// What sounds regular but stands under a date, from the markup to the results.
import ./results { results }

test "a monthly service under each of two Sundays is an event on each" {
  source = """
    <h1>Services</h1>
    <h2>Sunday 6 October 2019</h2><p>Monthly family service at 10am</p>
    <h2>Sunday 3 November 2019</h2><p>Monthly family service at 10am</p>
    """
  found = results([("services.html", source)])
  expect found.of("") == ["event 2019-10-06 10:00", "event 2019-11-03 10:00"]
  expect found.rows.size == 7
}

test "what names a weekday stays regular, beside what doesn't" {
  day = "<p>The choir meets every Friday at 7pm.</p><p>Weekly prayers at 9am.</p>"
  source = """
    <h1>Parish life</h1><h2>Sunday 6 October 2019</h2>{day}<h2>Sunday 13 October 2019</h2>{day}
    """
  found = results([("parish.html", source)])
  expect found.of("choir") == ["standing x2"] and found.rows.size == 10
  expect found.of("prayers") == ["event 2019-10-06 09:00", "event 2019-10-13 09:00"]
}
