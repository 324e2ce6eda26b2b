import ./contexts { Dateline, Setting }
import ./reader
import ./results { date_of }

const in_news = Context { page: PageFacts { kind: :news } }

fn in_issue(day: Str, is_dated_by_stamp: Bool = false) -> Context {
  page = PageFacts { kind: :news, date: :day(date_of(day)), is_dated_by_stamp }
  Context { page, setting: Setting { anchor: page.date } }
}

fn Context.under(self, dateline: Text) -> Context {
  Context { ..self, setting: Setting { ..@setting, dateline: Dateline { text: dateline } } }
}

fn announced(source: Str, context: Context = in_news) -> Announcement {
  announce(reader.read("a.html", source).blocks, context, none)
}

test "a title is the heading, the bold lead-in or the first words" {
  expect announced("<h3>Roof</h3>It leaks").title == "Roof"
  expect announced("<b>Choir:</b> tenors wanted").title == "Choir"
  expect announced("<b>Tue 12 March</b> at 7pm: Bible study. Bring a pen.").title == "Bible study"
  expect announced("a b c d e f g h i j k").title == "a b c d e f g h i j…"
  expect announced("Tenors wanted").doubts.map(each => each.topic) == [:title]
}

test "an entry is published on the day of its dateline, or else of its page" {
  context = in_issue("2019-03-10")
  expect announced("a", context).published == :day(date_of("2019-03-10"))
  expect announced("a", context.under("Sun 3 March")).published == :day(date_of("2019-03-03"))
  expect announced("a", context.under("Tue 12 March")).published == :day(date_of("2019-03-10"))
}

test "a dateline without a year is kept as it's written" {
  found = announced("a", in_news.under("3 March"))
  expect found.published is none and found.dateline == "3 March"
}

test "an old story's year comes from its own date, and not from the page's last change" {
  // 5 October was a Saturday in both years.
  context = in_issue("2019-09-01", is_dated_by_stamp: true)
  found = announced("2 September 2013 - Supper on Saturday 5 October at 7pm", context)
  expect found.particulars.schedule?.date == date_of("2013-10-05")
}

test "a day without a year is the same day only in issues that look ahead to it" {
  days = ["2019-09-22", "2019-09-29", "2019-10-06"].map(
    day => announced("Supper 5 October", in_issue(day)).particulars.days
  )
  expect days[0] == days[1] and days[1] != days[2]
  expect announced("Supper 5 October").particulars.days == [:unknown]
  expect announced("Supper tomorrow", in_issue("2019-09-22")).particulars.days == [:unknown]
}

test "links and the heading above are part of the wording" {
  expect announced("<a href=a.pdf>Rota</a>").particulars
    != announced("<a href=b.pdf>Rota</a>").particulars
  under = ["Christmas Day", "Easter Day"].map(
    section => announced("10am Mass", Context { ..in_news, section }).particulars
  )
  expect under[0] != under[1]
  expect announced("Thanks to", Context { ..in_news, section: "Ann" }).particulars
    != announced("Thanks to Ann").particulars
}

test "a dateline that repeats the date of its issue isn't a guess" {
  context = in_issue("2019-03-10").under(each("Sunday 10 March", "10th March"))
  found = announced("<h3>Roof</h3>It leaks", context)
  expect found.published == :day(date_of("2019-03-10")) and found.doubts == []
  expect found.kind == :notice and found.dateline is none
}

test "a diary's day tells entries apart, even if they name a day of their own" {
  under = ["5 March 2019", "12 March 2019"].map(dateline => {
    announced(
      "Rehearsal for 21 April 2019",
      Context { page: PageFacts { kind: :diary } }.under(dateline),
    )
  })

  expect under[0].particulars != under[1].particulars
  expect under[0].dateline == "5 March 2019"
}
