// Three weeks of a parish's sheets, run through the real main.
import csv
import server/scenarios { CommandResult, read_file, run_command, write_file }
import ./main
import ./results { history }

const supper = "<p><b>Harvest Supper:</b> Saturday 5 October at 7pm."
const tins = "<p>Tins are wanted for the food bank."
const choir = "<p><b>Choir</b> meets every Thursday at 7pm."

const roof =
  "<h3>Roof appeal</h3>\n<p>Please give <a href=\"https://example.org/roof\">here</a>.</p>"

const gift_aid = "<p>Gift Aid forms are in the porch.</p>"

table Week | file: Str    | day: Str       | florist: Str | last: Str {
  first    | "2019-09-15" | "15 September" | "Ann"        | "A scarf was found."
  second   | "2019-09-22" | "22 September" | "Bob"        | "The gate is mended."
  third    | "2019-09-29" | "29 September" | "Cal"        | "Mind the step."
  late     | "2019-11-03" | "3 November"   | "Bob"        | "The gate is mended."
}

fn with_sheets(sheets: [(Week, Text)], scene: fn()) {
  scenarios.run(main.main, autostart: false, () => {
    write_file("site/history.html", history)
    for (week, notices) in sheets {
      write_file(
        "site/notices/{week.file}.html",
        """
          <h1>Notices for Sunday {week.day} 2019</h1>
          <p>Flowers by {week.florist}.</p>
          {notices}
          <p>{week.last}</p>
          """,
      )
    }

    scene()
  })
}

fn summary(read: Str, kinds: (Int, Int, Int), rows: Int) -> Text {
  """
    Read {read}.
    Notices: {kinds.0}. Events: {kinds.1}. Standing information: {kinds.2}.
    review.csv has {rows} rows, with the most important first.

    """
}

fn rows_of(file: Str) -> List<List<Text>> {
  csv.rows(read_file(file) else panic("{file} was written"), ',')
}

fn imported(id: Str) -> List<Text> {
  rows_of("out/import.csv").first_where(row => row[0] == id) else panic("{id} is imported")
}

fn suppers(last_words: Str) -> List<(Week, Text)> {
  [(:first, supper), (:second, "{supper} Do come!"), (:third, "{supper} {last_words}")]
}

test "a notice that grows twice is one entry" with scenarios {
  with_sheets(suppers("Do come! Bring a pudding."), () => {
    stdout = summary("4 pages, and merged 2 repeats", (6, 1, 1), 14)
    expect run_command("site out") == CommandResult { stdout }
    entry = imported("harvest-supper")
    expect entry[4] == "2019-09-15" and entry[9].ends_with("Do come! Bring a pudding.</p>")
    expect entry[10] == "notices/2019-09-15.html, notices/2019-09-22.html, notices/2019-09-29.html"
    expect rows_of("out/review.csv").filter(row => row[1] == "merged").map(row => row[3])
      == ["Do come! Bring a pudding."]
  })
}

test "either wording may be repeated" with scenarios {
  longer_choir = "{choir} New singers are welcome."
  sheets: List<(Week, Text)> = [
    (:first, "{tins}\n{choir}"),
    (:second, "{tins} Pasta is welcome too.\n{longer_choir}"),
    (:third, "{tins}\n{longer_choir}"),
  ]
  with_sheets(sheets, () => {
    expect run_command("site out").stdout == summary("4 pages, and merged 4 repeats", (7, 0, 2), 16)
  })
}

test "a notice may grow by a paragraph" with scenarios {
  with_sheets([(:first, "{roof}\n<hr>"), (:second, "{roof}\n{gift_aid}\n<hr>")], () => {
    expect run_command("site out").stdout == summary("3 pages, and merged 1 repeat", (5, 0, 1), 9)
    expect imported("roof-appeal")[9].ends_with(gift_aid)
  })
}

test "a notice that grows in two ways joins the first" with scenarios {
  with_sheets(suppers("Lifts can be arranged."), () => {
    expect run_command("site out").stdout == summary("4 pages, and merged 1 repeat", (6, 2, 1), 16)
    expect imported("harvest-supper")[9].ends_with("Do come!</p>")
    expect imported("harvest-supper-2")[9].ends_with("Lifts can be arranged.</p>")
  })
}

test "one that gets shorter, or changes a sentence or a link, stays apart" with scenarios {
  cakes = "<p><b>Cakes:</b> please see Joan"
  sheets: List<(Week, Text)> = [
    (:first, "{supper} Do come!\n{cakes}.\n{roof}\n<hr>"),
    (:second, "{supper}\n{cakes} or Peter.\n{roof.replace("/roof", "/tower")}\n{gift_aid}\n<hr>"),
  ]
  with_sheets(sheets, () => {
    expect run_command("site out").stdout == summary("3 pages, and merged 0 repeats", (8, 2, 1), 13)
  })
}

test "after a long pause, only standing information grows" with scenarios {
  sheets: List<(Week, Text)> = [
    (:first, "{tins}\n{choir}"),
    (:late, "{tins} Pasta is welcome too.\n{choir} New singers are welcome."),
  ]
  with_sheets(sheets, () => {
    expect run_command("site out").stdout == summary("3 pages, and merged 1 repeat", (6, 0, 2), 13)
  })
}

fn answer(line: Str) -> CommandResult {
  write_file("answers.csv", "topic,entry,where,answer\n{line}\n")
  run_command("site out --answers answers.csv")
}

test "a grown entry is answered like any other, and again from the new list" with scenarios {
  with_sheets(suppers("Do come! Bring a pudding."), () => {
    counts = "Answers used: 1. Stale: 0. Rows left to check: 0.\n"
    expect answer("merged,harvest-supper,notices/2019-09-15.html:3,title Harvest Feast")
      == CommandResult { stdout: summary("4 pages, and merged 2 repeats", (6, 1, 1), 15) + counts }
    expect imported("harvest-supper")[2] == "Harvest Feast"
    expect run_command("site again --answers out/review.csv").exit_code == 0
    expect read_file("again/import.json") == read_file("out/import.json")
  })
}

test "if it's dropped or merged away, its longest wording is reported" with scenarios {
  line = each(
    ",harvest-supper,notices/2019-09-15.html,drop",
    ",harvest-supper-2,notices/2019-09-29.html,merge harvest-supper",
  )
  with_sheets(suppers("Lifts can be arranged."), () => {
    expect answer(line).exit_code == 0
    lost = rows_of("out/review.csv").filter(row => row[1] is "dropped" | "merged_away")
    expect lost.map(row => row[2]) == ["Harvest Supper: Saturday 5 October at 7pm. Do come!"]
    expect imported("harvest-supper-2")[4]
      == if line.ends_with("drop") { "2019-09-29" } else { "2019-09-15" }
  })
}

test "a merge is judged by its added words too" with scenarios {
  sheets: List<(Week, Text)> = [
    (:first, choir),
    (:second, "{choir} Not in May."),
    (:third, "{choir} Not in June."),
  ]
  with_sheets(sheets, () => {
    expect answer(",choir,notices/2019-09-15.html,merge choir-2").stderr
      .contains("the pages don't give choir and its repeats the same dates and times")
  })
}
