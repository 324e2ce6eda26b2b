import ./kinds { Kind }
import ./results { Pages, history, results }

const first_sheet = """
  <h1>Notices for Sunday 15 September 2019</h1>
  <p>Flowers by Ann.</p>
  <p><b>PCC:</b> we meet on 8 October at 7.45pm.</p>
  <p><b>Harvest Supper:</b> Saturday 5 October at 7pm.</p>
  <p>Coffee this Tuesday at 10am.</p>
  <p>A blue scarf was left in the porch.</p>
  """

const second_sheet = """
  <h1>Notices for Sunday 22 September 2019</h1>
  <p>Flowers by Bob.</p>
  <p><b>Harvest Supper:</b> Saturday 5th October at 7pm. Do come!</p>
  <p>Coffee this Tuesday at 10am.</p>
  <p>The food bank needs tins.</p>
  """

// Two weeks' sheets and a standing page.
fn two_weeks(supper_time: Str = "7pm") -> Pages {
  [
    ("history.html", history),
    ("notices/2019-09-15.html", first_sheet),
    ("notices/2019-09-22.html", second_sheet.replace("7pm", supper_time)),
  ]
}

// Each line has a topic, an entry, a where and an answer.
fn run(site: Pages, lines: [Str]) -> Outcome {
  results(site).answered("topic,entry,where,answer\n{lines.join("\n")}")
}

fn refusals(site: Pages, lines: [Str]) -> List<Text> {
  _ = run(site, lines) catch e { return e.problems.map(problem => problem.message()) }
  []
}

fn Outcome.entry(self, id: Str) -> Record {
  @imported.first_where(record => record.id == id) else panic("{id} is imported")
}

fn Outcome.listed(self, action: Str) -> List<Text> {
  @rows
    .filter(row => row.finding.action == action)
    .map(row => "{row.finding.topic} {row.finding.entry}: {row.answer}")
}

// The rows, the answers that were used, those that are stale, and the rows to check.
fn Outcome.counts(self) -> (Int, Int, Int, Int) {
  (@rows.size, @used, @stale, @listed("check").size)
}

test "my date fills an empty year, and its row goes to the end" {
  plain = run(two_weeks(), [])
  found = results(two_weeks()).answered(
    review.to_csv(plain.rows).replace(".html:3,\r\nche", ".html:3,date 2019-10-08\r\nche")
  )
  expect found.counts() == (17, 1, 0, 2)
  pcc = found.entry("pcc")
  expect pcc.date?.text() == "2019-10-08" and pcc.time == "19:45" and pcc.dates_mentioned == []
  expect found.rows[..16] == plain.rows[1..]
  expect found.listed("answered") == ["year_missing pcc: date 2019-10-08"]
}

test "an answer that matches nothing is stale, and comes first" {
  line = each(
    "kind,pcc,notices/2019-09-15.html:3",
    "year_missing,pcc-2,notices/2019-09-15.html:3",
    "year_missing,pcc,notices/2019-09-15.html:33",
    "year_missing,pcc,notices/2019-09-15.html",
    "look_alike,harvest-supper,notices/2019-09-22.html:3",
    ",pcc,notices/2019-09-22.html",
    ",pcc,",
  )
  (plain, found) = (run(two_weeks(), []), run(two_weeks(), ["{line},Notice"]))
  expect found.counts() == (18, 0, 1, 4) and found.imported == plain.imported
  top = found.rows[0]
  expect top.finding.topic == "stale_answer" and top.finding.text == "Notice" and top.answer == ""
  expect "{top.finding.outcome},{top.finding.entry},{top.places[0]}" == line
  expect run(two_weeks(), ["{line},OK"]) == plain
}

test "an answer belongs to each row that matches, which keeps all of its answers" {
  site: Pages = [("news.htm", "<h3>Quiz</h3>8 October or 9 October at 7pm")]
  found = run(site, [
    "year_missing,quiz,news.htm:1,title Pub; quiz",
    "year_missing,quiz,news.htm:1,time 20:00; Title Pub; quiz",
  ])
  expect found.used == 2
  expect found.listed("answered")
    == List.filled(2, Text("year_missing quiz: time 20:00; Title Pub; quiz"))
}

test "only the first place counts, even if its page has a comma in its name" {
  site: Pages = [("news, old.htm", "<h3>Quiz</h3>8 October at 7pm")]
  expect run(site, ["year_missing,quiz,\"news, old.htm:1, a.htm:2\",notice"]).used == 1
  expect run(site, [",quiz,\"news, old.htm\",notice"]).used == 1
}

test "every row with a problem is named" {
  expect refusals(two_weeks(), [
    ",pcc,notices/2019-09-15.html,notice",
    "page_date,,notices/2019-09-15.html,standing",
    "page_date,,notices/2019-09-22.html,ok",
    ",lost,lost.html,date 2019-02-30",
    "year_missing,pcc,notices/2019-09-15.html:3,date 2019-10-08",
  ])
    == [
      "row 2, row 6: these disagree about the kind of pcc",
      "row 3: a row with no entry can only be answered with ok",
      "row 5: there is no such day, or it isn't written as 2019-10-08",
    ]
}

// The text, the outcome and the places of each omitted row on this topic.
fn Outcome.lost(self, topic: Str) -> List<Text> {
  @rows
    .filter(row => row.finding.action == "omitted" and row.finding.topic == topic)
    .map(row => "{row.finding.text} | {row.finding.outcome} | {row.places.join(" ")}")
}

test "a dropped entry's rows are moved, and its stale answers aren't" {
  found = run(two_weeks(), [
    ",pcc,notices/2019-09-15.html,drop",
    "year_missing,pcc,notices/2019-09-15.html:9,date 2019-10-08",
    ",our-history,notices/2019-09-22.html,drop",
    "old_link,our-history,history.html:2,ok",
  ])
  expect found.counts() == (21, 1, 2, 4)
  expect found.imported == run(two_weeks(), []).imported.filter(record => record.id != "pcc")
  expect found.listed("answered") == ["year_missing pcc: ", " pcc: drop"]
  expect found.lost("dropped")
    == ["PCC: we meet on 8 October at 7.45pm. |  | notices/2019-09-15.html:3"]
}

test "dropping a look-alike changes no other id" {
  found = results(two_weeks("7.30pm")).answered("""
    answer,where,entry,topic
    drop,"notices/2019-09-15.html:4, notices/2019-09-22.html:3",harvest-supper,look_alike
    standing,notices/2019-09-15.html:3,pcc,year_missing
    OK,notices/2019-09-15.html:5,coffee-this-tuesday-at-10am,look_alike
    """)
  expect found.counts() == (18, 3, 0, 0)
  expect found.entry("harvest-supper-2").time == "19:30"
  expect found.entry("pcc").kind is :standing and found.entry("pcc").time is none
}

test "a dropped entry has one row, with all of its words, links and places" {
  source = "<h2>Fabric</h2><h3>Roof</h3>It <a href=a.pdf>leaks</a><p>badly<h3>Bells</h3>Fine"
  site: Pages = [("2019-09-15.htm", "<p>A{source} now"), ("2019-09-22.htm", "<p>B{source}")]
  expect run(site, [",roof,2019-09-22.htm,drop", ",roof,2019-09-15.htm,drop"]).lost("dropped")
    == ["Fabric Roof It leaks badly | /a.pdf | 2019-09-15.htm:1 2019-09-22.htm:1"]
  titled: Pages = [("a.htm", "<title>Our tower</title><p>It is Norman.")]
  expect run(titled, [",our-tower,a.htm,drop"]).lost("dropped")
    == ["Our tower It is Norman. |  | a.htm:1"]
}

test "a title that's replaced is reported" {
  expect run(two_weeks(), [",our-history,history.html,title The tower"]).lost("old_title")
    == ["Our history |  | history.html:1"]
  expect run(two_weeks(), [",our-history,history.html,title Our history"]).lost("old_title") == []
}

const suppers = "look_alike,harvest-supper,\"notices/2019-09-15.html:4, notices/2019-09-22.html:3\""

test "answers of every sort are used, and again from the new list" {
  found = run(two_weeks(), [
    "{suppers},merge harvest-supper-2",
    "kind,coffee-this-tuesday-at-10am,notices/2019-09-15.html:5,Date 2019-09-17; time 10:00 to 11:30; title Coffee morning; all welcome",
    "title,a-blue-scarf-was-left-in-the-porch,notices/2019-09-15.html:6,drop",
    ",our-history,history.html,notice; published 2010-05-01",
    "page_date,,notices/2019-09-15.html,ok",
  ])
  expect found.counts() == (21, 5, 0, 2)
  expect Kind.all.map(kind => found.imported.count(record => record.kind == kind)) == [5, 3, 0]
  expect found.entry("harvest-supper").sources.map(source => source.first_line) == [4, 3]
  expect found.lost("merged_away")
    == ["Harvest Supper: Saturday 5th October at 7pm. Do come! |  | notices/2019-09-22.html:3"]
  coffee = found.entry("coffee-this-tuesday-at-10am")
  expect coffee.title == "Coffee morning; all welcome" and coffee.date?.text() == "2019-09-17"
  expect coffee.time == "10:00" and coffee.end_time == "11:30"
  expect results(two_weeks()).answered(review.to_csv(found.rows)) == found
}

test "a merge keeps its words, and gains the earliest published unless I set that" {
  merge = ",harvest-supper-2,notices/2019-09-22.html,merge harvest-supper harvest-supper"
  plain = run(two_weeks(), [])
  (first, second) = (plain.entry("harvest-supper"), plain.entry("harvest-supper-2"))
  expect run(two_weeks(), [merge, merge]).entry("harvest-supper-2")
    == Record { ..copy second, published: "2019-09-15", sources: second.sources + first.sources }
  expect run(two_weeks(), ["{merge}; published 2020-01-01"]).entry("harvest-supper-2").published
    == "2020-01-01"
}

test "the earliest published may be a month or a year" {
  (path, published) = each(
    ("news.htm", "2019-09-15"),
    ("news-2018.htm", "2018"),
    ("news-2019.htm", "2019-09-15"),
    ("news-september-2019.htm", "2019-09"),
  )
  site: Pages = [("2019-09-15.htm", "<h3>Tins</h3>Please"), (path, "<h3>Jars</h3>Do")]
  expect run(site, [",jars,{path},merge tins"]).entry("jars").published == published
}

test "no answer merges announcements whose pages give different dates or times" {
  expect refusals(two_weeks("7.30pm"), ["{suppers},merge harvest-supper-2; time 19:30"])
    == ["row 2: the pages don't give harvest-supper and its repeats the same dates and times"]
  coffee = "coffee-this-tuesday-at-10am"
  expect refusals(two_weeks(), [
    "year_missing,pcc,notices/2019-09-15.html:3,",
    "look_alike,{coffee},\"notices/2019-09-15.html:5, notices/2019-09-22.html:4\",merge {coffee}-2",
  ]) == ["row 3: the pages don't give {coffee} and its repeats the same dates and times"]
  expect refusals(two_weeks(), ["{suppers},merge harvest-supper-2", "{suppers},merge pcc"])
    == ["row 3: the pages don't give harvest-supper and its repeats the same dates and times"]
}

test "a merge with itself or an unknown id is refused, unless it's stale" {
  expect refusals(two_weeks(), [
    "{suppers},merge harvest-supper",
    "{suppers},merge x",
    ",a,b,merge x",
  ]) == ["row 2: harvest-supper can't be merged with itself", "row 3: no entry has the id x"]
}

test "an entry that's merged away can't be changed, dropped or merged again" {
  merge = ",flowers-by-ann,notices/2019-09-15.html,merge flowers-by-bob"
  bob = ",flowers-by-bob,notices/2019-09-22.html"
  other = each(
    "{bob},notice",
    "{bob},drop",
    "{bob},merge our-history",
    ",our-history,history.html,merge flowers-by-bob",
  )
  expect refusals(two_weeks(), [merge, "{bob},ok", other])
    == ["row 2, row 4: flowers-by-bob is dropped or merged away, so it can't be changed too"]
  expect refusals(two_weeks(), [merge, "{bob},merge flowers-by-ann"]).size == 2
  expect refusals(two_weeks(), ["{merge}; drop"]).size == 1
}

test "answers that disagree are refused, though their topics differ" {
  expect refusals(two_weeks(), [
    "{suppers},date 2019-10-12",
    "year_missing,pcc,notices/2019-09-15.html:3,ok",
    "year_filled,harvest-supper,notices/2019-09-15.html:4,notice",
  ]) == ["row 2, row 4: these disagree about the kind of harvest-supper"]
}
