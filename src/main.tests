// These tests run the real main on a simulated machine.
import csv
import json
import tasks
import server/scenarios { CommandResult, check_all_or_nothing, read_file, run_command, write_file }

const sheet = "<h3>Supper</h3>Saturday 5 October at 7pm<h3>Roof</h3>It leaks"

fn with_site(scene: fn()) {
  files: [(Str, [u8]); 2] = [("site/2019-09-22.html", sheet), ("site/2019-09-29.HTM", sheet)]
  scenarios.run(main, autostart: false, files: files, scene)
}

fn output(name: Str) -> Text { read_file("out/{name}") else panic("{name} was written") }

fn review_rows(topic: Str) -> List<List<Text>> {
  csv.rows(output("review.csv"), ',').filter(row => row[1] == topic)
}

fn refusal(message: Str) -> CommandResult {
  CommandResult { exit_code: 2, stderr: "parish-pages: {message}\n" }
}

test "a site becomes an import and a review list" with scenarios {
  with_site(() => {
    stdout = """
      Read 2 pages, and merged 2 repeats.
      Notices: 1. Events: 1. Standing information: 0.
      review.csv has 5 rows, with the most important first.

      """
    expect run_command("site out") == CommandResult { stdout }
    expect json.parse(output("import.json")).at("entries").item(0).at("date").text() == "2019-10-05"
    expect review_rows("year_filled").size == 1
  })
}

test "other files and guessed encodings are reported" with scenarios {
  with_site(() => {
    write_file("site/rota.pdf", "%PDF")
    write_file("site/.old/a.html", "Old")
    write_file("site/fees.html", concat(["<h1>Fees</h1>", [0xa3], "5"]))
    expect run_command("site out").exit_code == 0
    expect review_rows("not_a_page").map(row => row[2]) == [".old", "rota.pdf"]
    expect review_rows("encoding").map(row => row[2]) == ["fees.html"]
    expect output("import.json").contains("<p>£5</p>")
  })
}

test "nothing is written if a page can't be read" with scenarios {
  with_site(() => {
    scenarios.main_host().edit_disk(disk => disk.denied = ["site/2019-09-22.html"])
    expect run_command("site out") == refusal("\"site\": access is denied")
    expect read_file("out/import.json") is none
  })
}

test "--dates settles the order of day and month" with scenarios {
  with_site(() => {
    write_file("site/news.html", "<h3>Quiz</h3>5/3/2019 at 7pm")
    expect run_command("site out --dates month-first").exit_code == 0
    expect output("import.json").contains("2019-05-03") and review_rows("date_order").is_empty()
  })
}

test "the old site and earlier results are never changed" with scenarios {
  with_site(() => {
    expect run_command(each("site site/out", "site site"))
      == refusal("OUT is inside SITE, which is never changed")
    write_file("out/review.csv", "ticked")
    expect run_command("site out") == refusal("OUT already exists, so name a new folder")
    expect output("review.csv") == "ticked"
  })
}

test "a site that's missing or has no pages is refused" with scenarios {
  with_site(() => {
    write_file("papers/a.txt", "a")
    expect run_command("papers out") == refusal("SITE has no HTML pages")
    expect run_command("nowhere out") == refusal("\"nowhere\": no such file or folder")
  })
}

test "of two runs at once, one writes the results" with scenarios {
  with_site(() => {
    codes = tasks.map([1, 2], _ => run_command("site out").exit_code)
    expect codes.count(code => code == 0) == 1
    expect review_rows("merged").size == 2
  })
}

test "whatever fails, there are all of the results or none" with scenarios {
  with_site(() => check_all_or_nothing("site out"))
}

const with_answers = "site out --answers answers.csv"

test "my answers change the import, and are counted" with scenarios {
  with_site(() => {
    write_file(
      "answers.csv",
      "topic,entry,where,answer\n,roof,2019-09-29.HTM,standing\n,a,b,notice",
    )
    stdout = """
      Read 2 pages, and merged 2 repeats.
      Notices: 0. Events: 1. Standing information: 1.
      review.csv has 7 rows, with the most important first.
      Answers used: 1. Stale: 1. Rows left to check: 1.

      """
    expect run_command(with_answers) == CommandResult { stdout }
    expect csv.rows(output("import.csv"), ',')[2][..2] == ["roof", "standing"]
    expect json.parse(output("import.json")).at("entries").item(1).at("kind").text() == "standing"
    expect review_rows("").map(row => row[8]) == ["standing"]
  })
}

test "nothing is written if my answers can't be read or used" with scenarios {
  with_site(() => {
    expect run_command(with_answers) == refusal("\"answers.csv\": no such file or folder")
    write_file("answers.csv", concat(["topic,entry,where,answer\n,a,b,title F", [0xea], "te"]))
    expect run_command(with_answers) == refusal("\"answers.csv\": it isn't UTF-8 text")
    write_file("answers.csv", "topic,entry,where")
    expect run_command(with_answers) == refusal("--answers: it has no column called answer")
    write_file("answers.csv", "topic,entry,where,answer\n,a,b,yes\n,a,b,no")
    stderr = """
      parish-pages: --answers: row 2: the answer can't be read
      parish-pages: --answers: row 3: the answer can't be read

      """
    expect run_command(with_answers) == CommandResult { exit_code: 2, stderr }
    expect read_file("out/review.csv") is none
  })
}

test "--dates holds for every date of the site" with scenarios {
  with_site(() => {
    write_file(
      "us/news.html",
      "<h1>News</h1><h3>Quiz</h3><p>5/3/2019 at 7pm</p><h3>Walk</h3><p>6/4/2019 at 2pm</p>",
    )
    stdout = """
      Read 1 page, and merged 0 repeats.
      Notices: 0. Events: 2. Standing information: 0.
      review.csv has 1 row, with the most important first.

      """
    expect run_command("us out --dates month-first") == CommandResult { stdout }
    expect csv.rows(output("import.csv"), ',')[1..].map(row => row[5])
      == ["2019-05-03", "2019-06-04"]
  })
}
