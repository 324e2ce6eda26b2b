import ./results { results }

// Each page has a path, and one announcement, which is given a word of its own.
fn are_alike(pages: [(Str, Str)]) -> Bool {
  marked =
    List.filled_by(pages.size, at => (Text(pages[at].0), "{pages[at].1} {"z".repeat(at + 1)}."))
  all = results(marked).migrated.entries.map(entry => Occasion(entry))
  expect all.size == pages.size
  coincide(all[0], all[1..])
}

fn on_sheets(one: Str, other: Str) -> Bool {
  are_alike([("2019-09-15.htm", one), ("2019-09-22.htm", other)])
}

test "the same days and times may be put in other words" {
  (one, other) = each(
    ("Supper on Saturday 5 October at 7pm", "Harvest supper, 19:00 on 5th Oct 2019"),
    ("Supper 5 October, 7pm", "Supper 5 October, 7pm. Keep 5 October free, and come at 7pm"),
    ("Supper 5 October, names by 1 October", "Names by 1 October for the supper on 5 October"),
    ("Supper 5 October, 7.30", "Harvest supper, 5 October at 7.30pm"),
    ("Supper Sat 5 October, names by 18 September", "Names by 18 September for Sat 5 October"),
    ("Supper on 5 October", "Harvest is on 5 October"),
    ("Tins are wanted", "The Sunday school wants tins in May"),
    ("The roof fund stands at £2000", "The roof fund stands at £2100"),
    ("Choir every Thursday at 7pm", "Choir is on Thursdays at 7pm"),
    ("Lunch every first Sunday of the month", "Lunch every 1st Sunday of the month"),
  )
  expect on_sheets(one, other) and on_sheets(other, one)
}

test "any other day or time keeps two apart" {
  (one, other) = each(
    ("Supper 5 October, 7pm", "Supper 12 October, 7pm"),
    ("Supper 5 October, 7pm", "Supper 5 October, 7.30pm"),
    ("Supper 5 October, 7.30", "Supper 5 October, 8.30"),
    ("Supper 5 October, 7pm", "Supper 5 October, 7-9pm"),
    ("Supper 5 October, 7pm", "Supper 5 October"),
    ("Supper 5 October", "Supper"),
    ("Supper 5 October", "Supper Saturday 5 October"),
    ("Supper 5 October, names by 1 October", "Supper 5 October, names by 2 October"),
    ("Fair 5 October 2019 - 7 October 2019", "Fair 5 October 2019 and 7 October 2019"),
    ("Mass at 10am, Evensong at 6pm", "Mass at 6pm, Evensong at 10am"),
    ("Talks 5 Oct 7pm, 6 Oct 1pm, 7 Oct 4pm", "Talks 5 Oct 7pm, 7 Oct 1pm, 6 Oct 4pm"),
    ("Coffee this Tuesday at 10am", "Coffee this Tuesday at 10am"),
    ("Choir every Thursday at 7pm", "Choir on Fridays at 7pm"),
    ("Lunch every first Sunday of the month", "Lunch every 3rd Sunday of the month"),
    ("Lunch on the 12th of every month", "Lunch on the 15th of every month"),
    ("Fete this month", "Fete next month"),
    ("Fete in October", "Fete in November"),
    ("Pilgrimage in 2020", "Pilgrimage in 2021"),
  )
  expect not on_sheets(one, other) and not on_sheets(other, one)
}

test "the date or the weekday above an announcement counts" {
  expect are_alike([
    ("diary.htm", "<h2>5 October 2019</h2>Quiz at 7pm"),
    ("news.htm", "Quiz, 5 October 2019 at 7pm"),
  ])
  expect not are_alike([
    ("diary.htm", "<h2>5 October 2019</h2>Quiz at 7pm"),
    ("events.htm", "<h2>6 October 2019</h2>Quiz at 7pm"),
  ])
  expect not are_alike([("sermon-2019-09-15.htm", "Amen"), ("sermon-2019-09-22.htm", "Amen")])
  expect not are_alike([
    ("news1.htm", "<h2>Mondays</h2><h3>Toddlers</h3>Weekly at 10am"),
    ("news2.htm", "<h2>Fridays</h2><h3>Toddlers</h3>Weekly at 10am"),
  ])
}

test "another year's announcement is on another day, unless it names none" {
  years = each(("2018-10-14.htm", "2019-09-22.htm"), ("2019-09-22.htm", "2020-09-20.htm"))
  text = each("Supper, 5 October", "Carols on Christmas Eve at 4pm")
  expect not are_alike([(years.0, text), (years.1, text)])
  expect are_alike([("2019-06-02.htm", text), ("2019-09-22.htm", text)])
  timeless = each("Tins are wanted", "Choir on Thursdays at 7pm", "Fair, 5 May 2021 at 2pm")
  expect are_alike([(years.0, timeless), (years.1, timeless)])
}

test "two that differ aren't joined through a third that says less" {
  (vague, one, other) = ("Choir", "Choir on Thursdays", "Choir on Fridays")
  expect on_sheets(vague, one) and on_sheets(vague, other)
  expect not are_alike([
    ("2019-09-15.htm", vague),
    ("2019-09-22.htm", one),
    ("2019-09-29.htm", other),
  ])
  carols = "Carols on Christmas Eve at 4pm"
  expect not are_alike([
    ("news.htm", carols),
    ("2018-12-16.htm", carols),
    ("2019-12-15.htm", carols),
  ])
}
