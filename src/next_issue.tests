// Lines that give the date of an issue that's still to come, from the markup to the results.
import ./results { notices_for, parish }

test "the date of the next newsletter is a notice, and dates nothing" {
  notices = "<p>Flowers by Ann.</p><p>Next newsletter: Sunday 6 October</p><p>Flowers wanted.</p>"
  found = parish([("notices/2019-09-15.html", "{notices_for(15)}{notices}")])
  expect found.of("Next newsletter") == ["notice"] and found.totals() == (3, 0, 1, 7)
  expect found.entries.filter_map(entry => entry.published) == List.filled(3, "2019-09-15")
}

const names: [Str] = [
  "newsletter", "magazine", "Bulletin", "sheet", "pew sheet", "news sheet", "notices",
  "parish magazine", "week's sheet", "month's magazine", "Sunday's bulletin",
]

const days: [Str] = ["Sunday 6 October", "Sunday 22 September 2019", "6/10/2019", "October 2019"]

// The # is the name, and the @ is the date.
const phrases: [Str] = ["Next #: @", "The next # - @", "@: next #", "Copy for the next # by @"]

const styles: [Str] = ["<p>#</p>", "<p><b>#</b></p>", "<h2>#</h2>", "<table><tr><td>#</table>"]

// The # is the line.
table Place | path: Str         | markup: Str {
  sheet     | "2019-09-15.html" | "<h1>Notices</h1><p>Flowers by Ann.#"
  sheet_top | "2019-09-15.html" | "#"
  unfiled   | "week.html"       | "<h1>Sunday 15 September 2019</h1><p>Flowers by Ann.#"
  news      | "news.html"       | "<h1>News</h1>#"
  diary     | "diary.html"      | "<h1>Diary</h1><p>1 October 2019 - Fair#"
  home      | "index.html"      | "<h1>Welcome</h1><p>Hello#"
  sermon    | "sermon-1.html"   | "#"
}

type Name = Int where 0 <= it < names.size
type Few = Int where 0 <= it < 4

// How the page is cut and dated, and what's guessed about it.
fn around_line(place: Place, markup: Str) -> List<Text> {
  source = "{place.markup.replace("#", markup)}<p>Flowers wanted.<p>Tea on Friday 4 October, 3pm."
  parish([(place.path, source)]).without_words()
}

test "the next issue is read alike whatever it's called" (
  name: Name,
  day: Few,
  phrase: Few,
  style: Few,
  place: Place,
) {
  markup = styles[style].replace("#", phrases[phrase].replace("@", days[day]))
  before_last = names[name].cut_last(' ')
  issue = if before_last.1 is none { "issue" } else { "{before_last.0} issue".replace("news ", "") }
  expect around_line(place, markup.replace("#", names[name]))
    == around_line(place, markup.replace("#", issue))
}

test "its date may be on the line below" {
  markup = each("<h3>Next #</h3><p>Sunday 6 October", "<p><b>Next #:</b><br>Sunday 6 October")
  expect around_line(:sheet, markup.replace("#", each("newsletter", "magazine")))
    == around_line(:sheet, markup.replace("#", "issue"))
}

test "a heading over next week's notices is still a label, or their date" {
  heading = each(
    "<h2>Next week's notices</h2><p>Sunday 22 September 2019",
    "<h2>Notices for next Sunday, 22 September 2019</h2>",
  )
  found = parish([("news.html", "<h1>News</h1>{heading}<p>Flowers wanted.<p>Tins wanted.")])
  expect found.of("wanted").size == 2 and found.place_count("page_date") > 0
}
