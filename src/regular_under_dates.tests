// What sounds regular but stands under a date, from the markup to the results.
import ./results { Pages, among_fillers, results }

test "a monthly service under each of two Sundays is an event on each" {
  source = """
    <h1>Services</h1>
    <h2>Sunday 6 October 2019</h2><p>Monthly family service at 10am</p>
    <h2>Sunday 3 November 2019</h2><p>Monthly family service at 10am</p>
    """
  found = results([("services.html", source)])
  expect found.of("") == ["event 2019-10-06 10:00", "event 2019-11-03 10:00"]
  expect found.rows.size == 7
}

test "what names a weekday stays regular, beside what doesn't" {
  day = "<p>The choir meets every Friday at 7pm.</p><p>Weekly prayers at 9am.</p>"
  source = """
    <h1>Parish life</h1><h2>Sunday 6 October 2019</h2>{day}<h2>Sunday 13 October 2019</h2>{day}
    """
  found = results([("parish.html", source)])
  expect found.of("choir") == ["standing x2"] and found.rows.size == 10
  expect found.of("prayers") == ["event 2019-10-06 09:00", "event 2019-10-13 09:00"]
}

// Each # is a day of October 2019, and the @ is what stands under it.
table Above  | path: Str         | markup: Str {
  heading    | "services"        | "<h1>Services</h1><h2>1 October 2019</h2>Tea<h2># October 2019</h2>@"
  titled     | "services"        | "<h1>A</h1><h2>1 October 2019</h2>Tea<h2># October 2019</h2><h3>B</h3>@"
  named      | "services"        | "<h2>1 October 2019 - Tea</h2>Come<h2># October 2019 - Feast</h2>@"
  passed     | "services"        | "<h2>1 October 2019</h2>Tea<h2># October 2019</h2>Tea<h2>B</h2>@"
  whole_page | "services"        | "<h1>Services</h1><p>Tuesday # October 2019<p>@"
  line       | "diary"           | "<p># October 2019 - Fair<p>@"
  row        | "diary"           | "<table><tr><td># October 2019<td>Fair<tr><td><td>@</table>"
  no_year    | "diary"           | "<p># October - Fair<p>@"
  no_month   | "diary"           | "<p>#th - Fair<p>@"
  diary_day  | "diary"           | "<h2># October 2019</h2><h3>B</h3>@"
  own_day    | "diary-2019-10-#" | "<h2># October 2019</h2><h3>B</h3>@"
  in_sheet   | "2019-09-29"      | "<h2>Diary</h2><p>1 October - Tea<p># October 2019 - Fair<p>@"
  section    | "a"               | "<p>1 May: a<p>2 May: b<h2>Fair, # October 2019</h2><h3>B</h3>@"
  outer      | "events"          | "<h2>Fair, # October 2019</h2><h3>Morning</h3><h4>B</h4>@"
}

table Rate | text: Str {
  daily    | "Daily"
  weekly   | "Weekly"
  monthly  | "Monthly"
  regular  | "Regular"
  each_one | "Every other week:"
  times    | "Service times:"
}

table Rest | text: Str {
  timed    | "prayers at 8am"
  range    | "prayers from 7 to 9pm"
  numbered | "prayers on the 12th at 8am"
}

type Day = Int where 10 <= it <= 13

// What becomes of an announcement that stands under one day on each of two pages.
fn under_days(above: Above, days: [Day], text: Str) -> List<Text> {
  var pages: Pages = []
  for at, day in days {
    source = above.markup.replace("#", "{day}").replace("@", text)
    pages.push(("{at}x/{above.path.replace("#", "{day}")}.html", source))
  }

  among_fillers(pages).of("prayers")
}

test "outside news, a time under a date is on that day, however often it's said to come" (
  days: [Day; 2],
  rate: Rate,
  rest: Rest,
) {
  for above in Above.all {
    found = under_days(above, days, "{rate.text} {rest.text}")
    expect "{above.name} {found}" == "{above.name} {under_days(above, days, "Our {rest.text}")}"
    if days[0] != days[1] { expect found.size == 2 }
  }
}

test "it's still regular if it names a weekday, has no time, has no date above it or is in news" {
  (path, top, text) = each(
    ("a.html", "<h2>#</h2>", "Prayers every Friday at 7pm"),
    ("a.html", "<h2>#</h2>", "Prayers on Fridays at 7pm"),
    ("a.html", "<h2>#</h2>", "Prayers Mon-Fri at 7pm"),
    ("a.html", "<h2>#</h2>", "Prayers are said daily"),
    ("a.html", "<h2>#</h2>Tea<h1>Our week</h1>", "Prayers daily at 9am"),
    ("a.html", "<h2>Week beginning #</h2>", "Prayers daily at 9am"),
    ("news.html", "<h2>#</h2>", "Prayers daily at 9am"),
  )
  weeks = ["6", "13"].map(day => "{top.replace("#", "Sunday {day} October 2019")}<p>{text}")
  expect results([(path, weeks.join(""))]).of("Prayers") == ["standing x2"]
}
