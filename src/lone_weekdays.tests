// What follows a weekday or a month that stands alone, from the markup to the results.
import ./results { Results, notices_for, parish }

test "funerals in the rows after a Tuesday's and a Friday's are two notices" {
  rest = "<td>Mass at 9am\n<tr><td><td>Funeral at 2pm\n</table><p>The office opens at 10am.</p>"
  first = "{notices_for(15)}<p>Flowers by Ann.<table><tr><td>Tuesday{rest}<p>A scarf was found."
  second = "{notices_for(22)}<p>Flowers by Bob.<table><tr><td>Friday{rest}<p>The gate is mended."
  found = parish([("notices/2019-09-15.html", first), ("notices/2019-09-22.html", second)])
  expect found.of("Funeral") == ["notice", "notice"] and found.of("office") == ["notice x2"]
  expect found.totals() == (9, 0, 1, 20)
}

test "quizzes under two months of a diary are two notices" {
  source = "<h1>Diary</h1><p>October<p>Quiz night at 7pm<p>November<p>Quiz night at 7pm"
  expect parish([("diary.html", source)]).of("Quiz") == ["notice", "notice"]
}

// The tests below draw what stands around an announcement, and expect it to be merged just if no
// weekday or other month reaches it.

// The # is a weekday or a month, and the @ is what follows it.
table Layout | markup: Str                                    | is_table: Bool {
  line       | "<p>#<p>@"                                     | false
  marked     | "<p>* #:<p>Tea<p>@"                            | false
  past_table | "<p>#<table><tr><td>Tea<td>Ann</table><p>@"    | false
  past_day   | "<p>#<p>Sat 12th - Fair<p>@"                   | false
  row        | "<table><tr><td>#<td>Mass at 9am<tr><td><td>@" | true
  lone_cell  | "<table><tr><th colspan=2>#<tr><td>Hall<td>@"  | true
  long_row   | "<table><tr><td>#<td>Tea<tr><td><td><p>Soup<p>Pie<tr><td><td>@" | true
  long_cell  | "<table><tr><td>#<td><p>Tea<p>@"               | true
  nested     | "<table><tr><td>#<td><table><tr><td>Tea</table><p>@" | true
}

table Ending | markup: Str               | is_of_table: Bool {
  rule       | "<hr><p>"                 | false
  stars      | "<p>* * *<p>"             | false
  heading    | "<h3>Visitors</h3><p>"    | false
  bold       | "<p><b>Visitors</b><p>"   | false
  table_end  | "</table><p>"             | true
  next_table | "</table><table><tr><td>" | true
}

table Wording | words: Str                    | is_kept_apart: Bool {
  timed       | "Funeral at 2pm"              | true
  dotted      | "Funeral, 2.30"               | true
  untimed     | "Funeral of Tom"              | false
  regular     | "Funeral tea on Mondays, 2pm" | false
  dated       | "Funeral on 5 October at 2pm" | false
}

// Two sheets have this markup, each with one of the names for its #.
fn on_sheets(markup: Str, first: Str, second: Str) -> Results {
  parish([
    ("2019-09-15.html", "{notices_for(15)}<p>Flowers by Ann.{markup.replace("#", first)}"),
    ("2019-09-22.html", "{notices_for(22)}<p>Flowers by Bob.{markup.replace("#", second)}"),
  ])
}

fn Results.expect_entries(self, text: Wording, count: Int) {
  funerals = @of("Funeral")
  expect funerals.size == count
  expect funerals.all(each => each.starts_with("event") == (text is :dated))
}

const weekdays: [Str] = ["Tuesday", "TUES", "Friday", "Sat"]
const months: [Str] = ["October", "Oct", "November", "NOV"]
type Name = Int where 0 <= it < 4

test "in news, a weekday keeps apart just what it reaches" (
  names: (Name, Name),
  layout: Layout,
  text: Wording,
  ending: Ending,
) {
  source = "{layout.markup.replace("@", text.words)}{ending.markup}We open at 10am."
  found = on_sheets(source, weekdays[names.0], weekdays[names.1])

  // The same weekday on two weeks' sheets is two days.
  found.expect_entries(text, if text.is_kept_apart { 2 } else { 1 })
  expect found.of("We open").size == if ending.is_of_table and not layout.is_table { 2 } else { 1 }
}

test "in a diary, another month keeps apart just what it reaches" (
  names: (Name, Name),
  layout: Layout,
  text: Wording,
  ending: Ending,
) {
  source = "<h2>Diary</h2>{layout.markup.replace("@", text.words)}{ending.markup}We open at 10am."
  found = on_sheets(source, months[names.0], months[names.1])
  differ = names.0 / 2 != names.1 / 2
  found.expect_entries(text, if differ and text.is_kept_apart { 2 } else { 1 })
  is_reached = ending.is_of_table and not layout.is_table
  expect found.of("We open").size == if differ and is_reached { 2 } else { 1 }
}

test "a weekday or a month among other words reaches nothing" {
  line = each("<p># Club", "<p># - Quiz", "<p>Quiz on #", "<table><tr><td>Quiz<td>#<tr><td>")
  (top, first, second) = each(("", "Tuesday", "Friday"), ("<h2>Diary</h2>", "May", "June"))
  expect on_sheets("{top}{line}<p>We open at 10am.", first, second).of("We open") == ["notice x2"]
}

test "in news, a month reaches nothing, and a weekday ends at the next week's date" {
  expect on_sheets("<p>#<p>We open at 10am.", "May", "June").of("We open") == ["notice x2"]
  weeks = [15, 22].map(day => "<p>Notices for {day} September 2019<p>We open at 10am.<p>Tuesday")
  expect parish([("news.html", weeks.join(""))]).of("We open") == ["notice x2"]
}

test "a weekday that's a heading reaches over lesser headings" {
  source = "<h2>#</h2><p>Mass at 9am<h3>Funeral</h3>At 2pm<h2>Visitors</h2>We open at 10am."
  found = on_sheets(source, "Tuesday", "Friday")
  expect found.of("Funeral") == ["notice", "notice"] and found.of("We open") == ["notice x2"]
}

test "of a month and a dated line, the nearer counts" {
  (fair, quiz) = ("<p>Saturday 5 October 2019 - Fair", "<p>Quiz at 7pm")
  expect on_sheets("<h2>Diary</h2><p>#{fair}{quiz}", "October", "Autumn").of("Quiz")
    == ["event 2019-10-05 19:00 x2"]
  expect on_sheets("<h2>Diary</h2>{fair}<p>#{quiz}", "November", "December").of("Quiz")
    == ["notice", "notice"]
}

test "what's monthly is regular under a weekday, and one occasion under a month" {
  source = "<p>#<p>Monthly quiz at 7pm"
  expect on_sheets(source, "Tuesday", "Friday").of("quiz") == ["standing x2"]
  expect on_sheets("<h2>Diary</h2>{source}", "May", "June").of("quiz") == ["notice", "notice"]
}

test "what's daily or weekly still merges under another month" {
  source = "<h2>Diary</h2><p>#<p>We open {each("daily", "weekly", "every morning")} at 9am"
  expect on_sheets(source, "May", "June").of("We open") == ["standing x2"]
}

test "a last-updated line doesn't end a weekday's reach" {
  source = "<p>#<p>Last updated 3 May 2019<p>Funeral at 2pm"
  expect on_sheets(source, "Tuesday", "Friday").of("Funeral") == ["notice", "notice"]
}
