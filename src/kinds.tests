import ./blocks { Block, Span }
import ./page_facts { PageFacts, PageKind }

fn passage_of(text: Str) -> Passage {
  passages.read(Block { page: "a.html", line: 1, spans: [Span { text }] }, :year(2019), none)
}

// Blocks are separated by slashes. Shows the kind, the schedule and the topics of any doubts.
fn verdict(text: Str, kind: PageKind = :news, dateline: Str? = none) -> Text {
  entry = text.split('/').map(line => passage_of(line))
  found = classify(
    entry,
    Context { page: PageFacts { kind } },
    dateline.map(line => passage_of(line)),
    none,
  )
  schedule = found.schedule else Schedule {}
  var parts: List<Text> = [found.kind.name]
  parts.extend([schedule.date, schedule.end_date].filter_map(date => "{try date}"))
  parts.extend([schedule.time, schedule.end_time].filter_map(each => passages.clock_text(try each)))
  if found.posted is some(date) { parts.push("posted {date}") }
  (parts + found.doubts.map(each => "{each.topic.name}?")).join(" ")
}

test "an event has a day, and a time or the name of a gathering" {
  expect verdict("Supper/Saturday 5 October/7-9pm/Names by 1 October")
    == "event 2019-10-05 19:00 21:00"
  expect verdict("Pilgrimage, Fri 4 - Sun 6 October") == "event 2019-10-04 2019-10-06 kind?"
  expect verdict("At 7pm on 5 October") == "event 19:00"
}

test "a choice among days or times is a guess" {
  expect verdict("Set up Fri 4 Oct. Supper Sat 5 Oct, 7pm") == "event 2019-10-05 19:00 event_day?"
  expect verdict("Sat 5 Oct: doors 7pm, music 8pm") == "event 2019-10-05 19:00 event_time?"
}

test "notices" {
  expect verdict("Helpers are wanted") == "notice"
  expect verdict("Copy for the magazine by 5 October") == "notice"
  expect verdict("Our fete on Saturday 15 June raised £500") == "notice kind?"
  expect verdict("Coffee this Tuesday at 10am") == "notice kind?"
}

test "standing information" {
  expect verdict("Choir/Every Thursday at 7pm") == "standing kind?"
  expect verdict("History/Opened on 12 May 1862 at 3pm", :single) == "standing"
  expect verdict("Welcome/a/b/c/Fete on 15 June at 2pm", :single) == "standing stale_date?"
  expect verdict("Welcome", :mixed) == "standing kind?"
}

test "a page about one event is an event" {
  expect verdict("Fete/Saturday 15 June 2019, 2pm", :single) == "event 2019-06-15 14:00 kind?"
}

test "an opening date is when a story was posted, unless it's the day of an event" {
  expect verdict("12 March 2019 - New coffee machine") == "notice posted 2019-03-12 posting_date?"
  expect verdict("12 March 2019 - Quiz on Sat 16 March at 7pm")
    == "event 2019-03-16 19:00 posted 2019-03-12 posting_date?"
  expect verdict("Quiz/16 March 2019/7pm in the hall") == "event 2019-03-16 19:00"
  expect verdict("Roof/Posted 12 March 2019") == "notice posted 2019-03-12"
}

test "a diary's dateline is the day of its events" {
  expect verdict("Bible study", :diary, "Tue 12 March") == "event 2019-03-12"
  expect verdict("Weekly Mass, 10am", :diary, "Tue 12 March") == "event 2019-03-12 10:00"
  expect verdict("Retreat", :diary, "12-14 March 2019") == "event 2019-03-12 2019-03-14 event_day?"
  expect verdict("10am Mass", :news, "Tue 12 March") == "event 2019-03-12 10:00"
  expect verdict("Bible study", :news, "Tue 12 March") == "notice"
}

test "in an issue, a later dateline is a day of its diary" {
  issued = Date { year: 2019, month: 3, day: 10 }
  context = Context { page: PageFacts { kind: :news, date: :day(issued) } }
  expect is_diary_day(context, passage_of("Tue 12 March"))
  expect not is_diary_day(context, passage_of("Sunday 10 March"))
  expect is_diary_day(Context { ..context, section: "This week" }, passage_of("Sunday 10 March"))
}
