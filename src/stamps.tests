// Lines that say when a page was changed, and announcements that begin in the same way.
import ./results { results }

test "a change of date is imported, and doesn't date its page" {
  source = "<h1>Concert</h1><p>Saturday 5 October 2019 at 7pm<p>Update: now on 12 October 2019"
  [concert] = results([("concert.html", source)]).entries else panic("it's one entry")
  expect concert.html.contains("now on 12 October") and concert.published is none
}

test "the day that a footer says the page was changed is no event's" {
  source = "<h1>News</h1><h3>Quiz</h3>At 7pm<p>&copy; St Mary's. Last updated 3 May 2019"
  expect results([("news.html", source)]).of("") == ["notice"]
}

const openings: [Str] = [
  "Update:", "UPDATE -", "Updated", "Revised", "Modified", "Added", "Published", "Posted",
  "Website update:", "Site plans updated",
]

// Each # is a date.
const announcements: [Str] = [
  "now on # at 7pm",
  "date: #",
  "rota from #",
  "#: the fete is off",
  "concert in church, #",
  "2019 fees apply",
  "in 2019, our history is for sale",
]

test "a line that announces something is imported, whatever word it opens with" {
  line = "{each(openings)} {each(announcements).replace("#", "12 October 2019")}"
  source = each("<p>{line}<p>More", "<h3>Title</h3>Text<p>{line}")
  found = results([(each("news.html", "a.html"), source)])
  expect found.of(line).size == 1 and found.place_count("page_date") == 0
}

const stamps: [Str] = [
  "Updated #",
  "Last update: #",
  "This page was last modified on # at 10:15 GMT",
  "Revised # by Ann Smith",
  "Last updated by Ann, #",
  "Last updated # (JS)",
  "&copy; 2018 St Mary's PCC, registered charity 1234. Last updated #",
  "Page maintained by Ann, last updated on #",
  "St Mary's &copy; PCC | Updated: #",
]

test "a line that says when its page was changed dates the page, and is in no entry" {
  source = "<h3>Quiz</h3>At 7pm<p>{each(stamps).replace("#", each("3 May 2019", "3/5/2019"))}"
  [quiz] = results([(each("news.html", "a.html"), source)]).entries else panic("{source}")
  expect quiz.html == "<p>At 7pm</p>" and quiz.published == "2019-05-03"
}

test "a line that says when a story was posted dates the story" {
  line = each("Posted #", "Added by Ann on #", "Posted in Music on #", "Posted # | 2 comments")
  source = "<h3>Roof</h3>It leaks<p>{line.replace("#", "3 May 2019")}"
  expect results([("news.html", source)]).entries.map(entry => entry.published) == ["2019-05-03"]
}

test "the day that an announcement says it was posted or updated isn't the day of its event" {
  (word, published) =
    each(("Posted", "2019-05-03"), ("Published on", "2019-05-03"), ("Updated", ""))
  text = each("Quiz at 7pm", "There will be a quiz in the village hall at 7pm, so do come")
  [quiz] =
    results([("news.html", "{word} 3 May 2019. {text}")]).entries else panic("it's one entry")
  expect quiz.kind == :notice and (quiz.published else "") == published
}

test "stamps" {
  expect stamp_of(lines.parse("This page was last updated on 3 May 2019", none)) == :updated
  expect stamp_of(lines.parse("Posted by Ann, 3 May 2019", none)) == :posted
  expect stamp_of(lines.parse("The rota was updated on 3 May 2019", none)) is none
}
