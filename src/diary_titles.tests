// Bold titles among a diary's dated lines, from the markup to the results.
import ./results { parish, results }

test "a bold Evensong after each of two dated lines is on that line's day" {
  evensong = "<p><b>Evensong</b></p><p>At 6pm in the chancel</p>"
  source = """
    <h1>Diary</h1>
    <p>Sunday 6 October 2019 - Harvest</p>{evensong}
    <p>Sunday 13 October 2019 - Dedication</p>{evensong}
    """
  found = parish([("diary.html", source)])
  expect found.of("October")
    == ["event 2019-10-06", "event 2019-10-06 18:00", "event 2019-10-13", "event 2019-10-13 18:00"]
  expect found.place_count("event_day") == 2 and found.totals() == (0, 4, 1, 5)
}

table Place | path: Str         | top: Str {
  page      | "diary.html"      | "<h1>Diary</h1>"
  month     | "diary.html"      | "<h1>Diary</h1><h2>October 2019</h2>"
  under_day | "diary.html"      | "<h1>Diary</h1><h3>Friday 4 October 2019</h3><p>Fair"
  sheet     | "2019-09-15.html" | "<h1>Notices</h1><p>Hello<h2>Dates for your diary</h2>"
  news      | "news.html"       | "<h1>News</h1><p>Hello<h2>Diary</h2>"
  home      | "index.html"      | "<h1>Welcome</h1><p>Hello<h2>Forthcoming events</h2>"
}

// The # is a line.
table Layout | markup: Str {
  paragraphs | "<p>#</p>"
  breaks     | "#<br>"
  items      | "<li>#"
  rows       | "<table><tr><td>#</table>"
}

type Few = Int where 0 <= it < 3
data Listed { day: Few, is_timed: Bool, titles: Few, has_more_text: Bool }

test "each dated line and each bold title after it is one event on that day" (
  place: Place,
  layout: Layout,
  days: List<Listed>,
) {
  var lines = List<Text>(), expected = List<Text>()
  for at, listed in days.first_items(8) {
    day = 13 + 7 * listed.day
    lines.push(
      "Sunday {day} October 2019 - Feast no. {at}{if listed.is_timed { ", 9am" } else { "" }}"
    )
    expected.push("event 2019-10-{day}{if listed.is_timed { " 09:00" } else { "" }}")
    for title in 0..listed.titles {
      lines.push("<b>Talk no. {at}{"x".repeat(title + 1)}</b>")
      lines.push("At {title + 5}pm")
      if listed.has_more_text { lines.push("All welcome") }
      expected.push("event 2019-10-{day} {title + 17}:00")
    }
  }

  body = lines.map(line => layout.markup.replace("#", line)).join("")
  found = parish([(place.path, "{place.top}<p>{body}")])
  expect found.of("no. ") == expected
  guessed = found.texts_of("event_day").filter(text => text.starts_with("Talk"))
  expect guessed.size == found.of("Talk").size
}

test "a diary that puts its titles first has each on the day below it" (
  place: Place,
  layout: Layout,
  days: List<(Few, Bool)>,
) {
  // Under a date heading, a line with another date is an entry of its own.
  if place is :under_day { return }

  var lines = List<Text>(), expected = List<Text>()
  for at, (week, is_time_first) in days.first_items(8) {
    (day, time) = ("Sunday {13 + 7 * week} October 2019 in church", "At 6pm")
    lines.push("<b>Talk no. {at}</b>")
    lines.extend(if is_time_first { [time, day] } else { [day, time] })
    expected.push("event 2019-10-{13 + 7 * week} 18:00")
  }

  body = lines.map(line => layout.markup.replace("#", line)).join("")
  found = parish([(place.path, "{place.top}<p>{body}")])
  expect found.of("Talk") == expected and found.place_count("event_day") == 0
}

fn after_harvest(markup: Str) -> List<Text> {
  parish([("diary.html", "<h1>Diary</h1><p>Sunday 6 October 2019 - Harvest{markup}")]).of("Choir")
}

test "a title ends at whatever begins another day" {
  next = each(
    "<p>Sunday 13 October 2019<p>Mass at 9am",
    "<p>Sunday 13 October 2019 - Trinity 17<p>Mass at 9am",
    "<p><b>Sunday 13 October 2019, 9am</b><p>Mass",
    "<p>Sat 12th - Fair at 2pm",
    "<p>November<p>Fair tomorrow",
  )
  expect after_harvest("<p>Mass at 9am<p><b>Choir</b><p>At 6pm{next}") == ["event 2019-10-06 18:00"]
}

test "the line with the time may be bold, or name the weekday" {
  line = each("<br><b>At 6pm</b><br>Come", "<p>Sunday, 6pm")
  expect after_harvest("<p><b>Choir</b>{line}<p>Sunday 13 October 2019 - Dedication")
    == ["event 2019-10-06 18:00"]
}

test "a title that's regular, has its own day or is past the line's reach isn't on that day" {
  next = "<p>Sunday 13 October 2019 - Dedication"
  expect after_harvest("<p><b>Choir</b><p>Every Friday at 6pm{next}") == ["standing"]
  expect after_harvest("<p><b>Choir</b><p>On 11 October 2019 at 6pm") == ["event 2019-10-11 18:00"]
  expect after_harvest("<p><b>Choir</b><p>Tenors wanted<p>Ring before 6pm") == ["notice"]
  end = each("<hr>", "<p>* * *", "<h3>Music</h3>Do sing", "<p>Sat 12th - Fair", "<p>November")
  expect after_harvest("{end}<p><b>Choir</b><p>At 6pm") == ["notice"]
}

test "a title that comes first may have several days under it" {
  talks = "<p><b>Talks</b><p>At 7pm<p>5 October 2019 - Job<p>12 October 2019 - Ruth"
  quiz = "<p><b>Quiz</b><p>At 8pm<p>19 October 2019 in the hall"
  expect parish([("diary.html", "<h1>Diary</h1>{talks}{quiz}")]).of("Quiz")
    == ["event 2019-10-19 20:00"]
}

test "a title and its time take the dated line below, if there's none above" {
  source = """
    <h1>Diary</h1>
    <p><b>Quiz</b></p><p>At 7pm</p><p>Saturday 5 October 2019 in the hall</p>
    <p><b>Evensong</b></p><p>At 6pm</p><p>Sunday 13 October 2019 in the chancel</p>
    """
  found = results([("diary.html", source)])
  expect found.of("Quiz") == ["event 2019-10-05 19:00"]
  expect found.of("Evensong") == ["event 2019-10-13 18:00"]
  expect found.totals() == (0, 2, 0, 1)
}
