import ./contexts { Context, Setting }
import ./page_facts { PageFacts }
import ./reader
import ./results { day_in }

// Puts each text in the issue that many weeks after 1 September 2019. Returns each entry's weeks.
fn merged(issues: [(Int, Str)]) -> List<List<Int>> {
  all = issues.map(((week, text)) => {
    day = day_in(week)
    context = Context {
      page: PageFacts { kind: :news, date: :day(day) },
      setting: Setting { anchor: :day(day) },
    }

    announcements.announce(reader.read("{week}", text).blocks, context, none)
  })

  merge(all)
    .map(entry => entry.copies.map(one => one.blocks[0].page.to_int() else panic("it's a week")))
}

test "weekly repeats become one entry, earliest first" {
  text = each(
    "Helpers wanted",
    "Supper Saturday 5 October, 7pm",
    "Supper 5 October",
    "Choir on Thursdays",
  )
  expect merged([(2, text), (0, text), (1, text)]) == [[0, 1, 2]]
}

test "case, spacing and punctuation may differ" {
  expect merged([(0, "<b>Helpers</b> wanted!"), (1, "HELPERS<br>wanted.")]) == [[0, 1]]
}

test "a different date, time or word keeps two apart" {
  text = "Supper Saturday 5 October, 7pm, £5"
  other = each(
    text.replace("5 Oct", "12 Oct"),
    text.replace("7pm", "7.30pm"),
    text.replace("7pm", "7am"),
    text.replace("£5", "£6"),
  )
  expect merged([(0, text), (1, other), (2, text)]) == [[0, 2], [1]]
}

test "the same words may mean different days" {
  weekly = each("Coffee on Tuesday at 10am", "No Mass tomorrow", "Away next week", "10am Mass")
  expect merged([(0, weekly), (1, weekly)]) == [[0], [1]]
  expect merged([(4, "Fete next month"), (5, "Fete next month")]) == [[4], [5]]
}

test "next year's announcement is a new one, unless it's standing information" {
  yearly = each("Supper 5 October", "Carols on Christmas Eve at 4pm")
  expect merged([(0, yearly), (52, yearly), (53, yearly)]) == [[0], [52, 53]]
  expect merged([(0, "Choir on Thursdays"), (52, "Choir on Thursdays")]) == [[0, 52]]
}

test "nothing to merge" { expect merged([]) == [] }
