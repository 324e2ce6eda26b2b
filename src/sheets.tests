// The heads of weekly sheets, from the markup to the results.
import ./results { results, sheets }

const notices = "<p>Helpers wanted.<p>Supper on Saturday 5 October at 7pm.<p>Flowers from house #."
const sunday = "Sunday # September 2019"

test "a feast above, or beside, a sheet's date isn't the title of its notices" {
  head = each(
    "<h1>Trinity #</h1><h2>{sunday}</h2>",
    "<h1>{sunday} - Harvest</h1>",
    "<h1>Notices</h1><h2>St Matthew</h2><p>{sunday}",
  )
  found = sheets("{head}{notices}")
  expect found.of("") == ["notice x2", "event 2019-10-05 19:00 x2", "notice", "notice"]
  expect found.entries.filter_map(entry => entry.published)
    == ["2019-09-22", "2019-09-22", "2019-09-22", "2019-09-29"]
}

test "a sheet's name is reported" {
  found = sheets("<h1>Trinity #</h1><h2>{sunday}</h2>{notices}")
  expect found.rows.filter(row => row.finding.topic == "label").map(row => row.finding.text)
    == ["Trinity 22", "Trinity 29"]
}

test "a sheet's head isn't the title of its one notice" {
  diary = "<h2>Diary</h2><p>Saturday 5 October - Supper, 7pm"
  expect sheets("<h1>{sunday} - Harvest</h1><p>Helpers wanted{diary}").of("Helpers")
    == ["notice x2"]
}

test "an announcement for the sheet's own day keeps its title" {
  source = each(
    "<h1>Notices</h1><h3>Harvest</h3><p>{sunday}<p>Bring tins at 10am<h3>Roof</h3>It leaks",
    "<h3>Harvest</h3><p>Sunday # September<p>Bring tins at 10am<h3>Roof</h3>It leaks",
    "<h1>Harvest Supper</h1><p>{sunday}<p>Bring tins at 10am",
  )
  expect results([("2019-09-22.html", source.replace("#", "22"))]).of("Harvest")
    == ["event 2019-09-22 10:00"]
}
