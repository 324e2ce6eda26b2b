// Bold titles among a diary's dated lines, from the markup to the results.
import ./results { parish }

test "a bold Evensong after each of two dated lines is on that line's day" {
  evensong = "<p><b>Evensong</b></p><p>At 6pm in the chancel</p>"
  source = """
    <h1>Diary</h1>
    <p>Sunday 6 October 2019 - Harvest</p>{evensong}
    <p>Sunday 13 October 2019 - Dedication</p>{evensong}
    """
  found = parish([("diary.html", source)])
  expect found.of("October")
    == ["event 2019-10-06", "event 2019-10-06 18:00", "event 2019-10-13", "event 2019-10-13 18:00"]
  expect found.count("event_day") == 2 and found.totals() == (0, 4, 1, 5)
}
