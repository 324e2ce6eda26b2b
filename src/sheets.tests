// The heads of weekly sheets, from the markup to the results.
import ./results { Pages, parish, results, sheets }

const notices = "<p>Helpers wanted.<p>Supper on Saturday 5 October at 7pm.<p>Flowers from house #."
const sunday = "Sunday # September 2019"

test "a feast above, or beside, a sheet's date isn't the title of its notices" {
  head = each(
    "<h1>Trinity #</h1><h2>{sunday}</h2>",
    "<h1>{sunday} - Harvest</h1>",
    "<h1>Notices</h1><h2>St Matthew</h2><p>{sunday}",
  )
  found = sheets("{head}{notices}")
  expect found.of("") == ["notice x2", "event 2019-10-05 19:00 x2", "notice", "notice"]
  expect found.entries.filter_map(entry => entry.published)
    == ["2019-09-22", "2019-09-22", "2019-09-22", "2019-09-29"]
}

test "a sheet's name is reported" {
  found = sheets("<h1>Trinity #</h1><h2>{sunday}</h2>{notices}")
  expect found.rows.filter(row => row.finding.topic == "label").map(row => row.finding.text)
    == ["Trinity 22", "Trinity 29"]
}

test "a sheet's head isn't the title of its one notice" {
  diary = "<h2>Diary</h2><p>Saturday 5 October - Supper, 7pm"
  expect sheets("<h1>{sunday} - Harvest</h1><p>Helpers wanted{diary}").of("Helpers")
    == ["notice x2"]
}

test "an announcement for the sheet's own day keeps its title" {
  source = each(
    "<h1>Notices</h1><h3>Harvest</h3><p>{sunday}<p>Bring tins at 10am<h3>Roof</h3>It leaks",
    "<h3>Harvest</h3><p>Sunday # September<p>Bring tins at 10am<h3>Roof</h3>It leaks",
    "<h1>Harvest Supper</h1><p>{sunday}<p>Bring tins at 10am",
  )
  expect results([("2019-09-22.html", source.replace("#", "22"))]).of("Harvest")
    == ["event 2019-09-22 10:00"]
}

test "a sheet with nothing repeated is known by those that are named like it" {
  source = "<h1>{sunday} - Gift day</h1><p>Lift from house #.<p>Flowers from house #."
  repeating = source.replace("Lift from house #", "Helpers wanted")
  found = results([
    ("week15.html", repeating.replace("#", "15")),
    ("week22.html", repeating.replace("#", "22")),
    ("week29.html", source.replace("#", "29")),
  ])
  expect found.of("Helpers") == ["notice x2"] and found.entries.size == 5
}

test "pages about one event each aren't sheets, though they share a paragraph" {
  source = each(
    "<h1>Music #</h1><h2>{sunday}</h2><p>At 3pm<p>All welcome<p>By no. #",
    "<h1>Trinity #</h1><h2>{sunday}</h2><p>Evensong at 3pm<p>By no. #",
  )
  expect sheets(source, "page#.html").of("3pm")
    == ["event 2019-09-22 15:00", "event 2019-09-29 15:00"]
  recital = "<h1>Recital #</h1><h2>{sunday}</h2><p>All welcome<p>By no. #"
  expect sheets(recital, "page#.html").of("Recital") == ["standing", "standing"]
  expect sheets("{recital} at 3pm").of("Recital")
    == ["event 2019-09-22 15:00", "event 2019-09-29 15:00"]
}

test "the services of two Sundays aren't sheets" {
  (path, top) = each(("2019-09-#.html", "Services #"), ("services#.html", "Trinity #"))
  found = sheets("<h1>{top}</h1><h2>{sunday}</h2><p>Evensong at 6pm<p>All welcome<p>By no. #", path)
  expect found.of("Evensong") == ["event 2019-09-22 18:00", "event 2019-09-29 18:00"]
}

test "a dated line under a title is an announcement" {
  expect sheets("<h1>Welcome #</h1><p>{sunday} - Gift day{notices}").of("Gift day").size == 2
}

test "stories that share nothing keep their titles" {
  source = each("<h1>Talk #</h1><h2>{sunday}</h2>", "<h1>{sunday} - Talk #</h1>")
  found = sheets("{source}<p>Once upon day #.<p>The end of no. #.", each(Filing.all).path)
  expect found.entries.map(entry => entry.title.contains("Talk")) == [true, true]
}

test "sermons stay whole, though they end alike" {
  head = each("<h1>Trinity #</h1><h2>{sunday}</h2>", "<h1>Talk #</h1>")
  prose = "<p>{"On day # he taught them. ".repeat(20)}"
  expect sheets("{head}{prose}{prose}{prose}<p>Thanks be to God.<p>Sermon #").entries.size == 2
  expect sheets("<h1>Talk #</h1><p>Once upon day #.<p>Amen.<p>Sermon #").entries.size == 2
}

test "a spare copy of a page doesn't make it a sheet" {
  source = "<h1>Gift day</h1><h2>Sunday 22 September 2019</h2><p>Please give.<p>Bring a friend."
  expect results([("gift.html", source), ("gift2.html", source)]).of("Gift day") == ["standing x2"]
}

test "a notice at the end of most sheets isn't a footer, whatever is beside their dates" {
  source = "<h1>{sunday} - Gift day</h1><p>Flowers from house #.<p>Helpers wanted."
  pages = ["15", "22", "29"].map(day => ("week{day}.html", source.replace("#", day)))
  found = parish(pages)
  expect found.of("Helpers") == ["notice x3"]
}

test "a name under the date, or with no date, isn't the title of a sheet's notices" {
  head = each(
    "<h1>{sunday}</h1><h2>Gift week #</h2>",
    "<h1>{sunday}</h1><p><b>St Mary's Church</b>",
    "<h1>Notices</h1><h2>Trinity #</h2>",
    "<h1>St Mary's</h1><h2>Trinity #</h2>",
  )
  expect sheets("{head}{notices}").of("")
    == ["notice x2", "event 2019-10-05 19:00 x2", "notice", "notice"]
}

test "a sheet's first notice keeps its title" {
  top = each("", "<h1>Notices</h1>", "<h1>{sunday}</h1>")
  expect sheets("{top}<h2>Harvest</h2><p>Sat 5 October<p>Bring tins").of("Harvest") == ["notice x2"]
  expect sheets("{top}<h2>Study</h2><p># October 2019, 7pm<p>Bring a pen<p>Room #").of("Study")
    == ["event 2019-10-22 19:00", "event 2019-10-29 19:00"]
  found = sheets("{top}<h2>Team #</h2><p>Ask Ann<h2>Roof</h2>Leak no. #")
  expect found.of("Team") == ["notice", "notice"]
}

// The test below gives each of four weeks' sheets a head of its own, and expects the notices back.

// Each # is the sheet's day of September.
table Filing | path: Str {
  dated      | "2019-09-#.html"
  by_month   | "2019/09/week#.html"
  numbered   | "week#.html"
  as_notices | "notices#.html"
}

table Name | text: Str {
  trinity  | "Trinity #"
  in_full  | "The Thirteenth Sunday after Trinity"
  harvest  | "Harvest"
  saint    | "St Matthew, Apostle and Evangelist"
  appeal   | "Gift Day"
  welcome  | "Welcome to our church"
}

table Spelling | text: Str {
  full         | "Sunday # September 2019"
  no_weekday   | "#th September 2019"
  in_figures   | "Sunday #/9/2019"
  notices_for  | "Notices for Sunday # September 2019"
}

// The % is the date, and the @ is the name.
table Layout   | markup: Str {
  bare         | "<h1>%</h1>"
  plain        | "<p>%"
  name_after   | "<h1>% - @</h1>"
  name_before  | "<h2>@, %</h2>"
  bold_name    | "<p><b>% (@)</b>"
  name_above   | "<h1>@</h1><h2>%</h2>"
  lesser_above | "<h2>@</h2><h1>%</h1>"
  over_plain   | "<h1>@</h1><p>%"
  two_lines    | "<p><b>@<br>%</b>"
  church_above | "<h1>St Mary's</h1><h2>@</h2><h3>%</h3>"
  label_above  | "<h1>Notices</h1><h2>% - @</h2>"
  name_below   | "<h1>%</h1><h2>@ #</h2>"
  no_date      | "<h1>@ #</h1>"
  label_below  | "<h1>@</h1><h2>%</h2><h3>Notices</h3>"
}

type Few = Int where 0 <= it < 3

// The # tells one notice from another.
table Subject | words: Str                                  | shown: Str {
  appeal      | "Helpers wanted for team #."                | "notice"
  supper      | "Supper # is on Saturday 5 October at 7pm." | "event 2019-10-05 19:00"
  choir       | "Choir # meets every Thursday."             | "standing"
  opening     | "Door # is open from 9am."                  | "notice"
}

data Notice { subject: Subject, number: Few }

data Week { name: Name, spelling: Spelling, layout: Layout, notices: List<Notice>, has_diary: Bool }

fn Notice.words(self) -> Text { @subject.words.replace("#", "no. {@number}") }

test "each notice is one entry, however each of its sheets is headed" (
  weeks: [Week; 4],
  filing: Filing,
  is_titled: Bool,
) {
  menu = "<p><a href=/>Home</a> <a href=n>News</a> <a href=c>Contact</a></p>"
  var pages: Pages = [("about.html", "{menu}<h1>About</h1>Hello")]
  var sundays_of = Map<Notice, List<Text>>()
  for at, week in weeks {
    day = (8 + 7 * at).zero_pad(2)
    layout = if week.layout is :no_date and filing is not :dated {
      Layout.bare
    } else {
      week.layout
    }

    head = layout.markup.replace("%", week.spelling.text).replace("@", week.name.text)
    var source = "{menu}{head.replace("#", day)}"

    // One notice is on every sheet.
    for notice in week.notices + [Notice { subject: :appeal, number: 0 }] {
      if is_titled { source.add("<h4>About {notice.subject.name}</h4>") }
      source.add("<p>{notice.words()}")
      sundays_of.get_or_insert(notice, []).push("2019-09-{day}")
    }

    if week.has_diary {
      source.add("<h3>Diary</h3><p>Saturday 12 October - Quiz, 7pm")
    }

    pages.push((filing.path.replace("#", day), source))
  }

  found = results(pages)
  for notice, sundays in sundays_of {
    repeats = if sundays.size > 1 { " x{sundays.size}" } else { "" }
    expect found.of(notice.words()) == ["{notice.subject.shown}{repeats}"]
    entry = found.entries.first_where(each => each.html.contains(notice.words()))
    expect entry?.sources.filter_map(source => source.published) == sundays
  }

  // Nothing else is imported but the other page, and the one event of the diaries.
  quizzes = if weeks.any(week => week.has_diary) { 1 } else { 0 }
  expect found.of("Quiz").size == quizzes and found.entries.size == sundays_of.size + quizzes + 1
}

test "under a week's date in news, a season's Sunday is its name, and another feast is a title" {
  source = """
    <h1>News</h1>
    <h2>Sunday 6 October 2019</h2><h3>Harvest</h3>
    <p>Tins are wanted.</p><p>Jars are wanted too.</p>
    <h2>Sunday 1 December 2019</h2><h3>First Sunday of Advent</h3>
    <p>Candles are in the porch.</p><p>The gate is mended.</p>
    """
  found = results([("news.html", source)])
  expect found.entries.map(entry => entry.title)
    == ["Harvest", "Candles are in the porch", "The gate is mended"]
  expect found.totals() == (3, 0, 0, 6)
}
