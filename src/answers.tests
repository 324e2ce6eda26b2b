import ./spreadsheet { Spreadsheet }

const header = "topic,entry,where,answer\n"

fn refusal_of(file: Str) -> List<Text> {
  _ = read(file) catch e { return e.problems.map(problem => problem.message()) }
  []
}

test "four columns are read, in any order" {
  expect read("\u{feff}Answer,text,where,,,entry,topic\r\n ok ,08-Oct,\"a:1, b:2\",,,pcc,kind\r\n")
    == [Answer { row: 2, topic: "kind", entry: "pcc", places: "a:1, b:2", text: "ok" }]
}

test "rows with no answer are skipped, and counted as a spreadsheet counts them" {
  expect read("{header}a,b,\"c\nd\",\n\n,,,\na,b\na,b,c,\u{a0}\na,b,c,ok").map(each => each.row)
    == [7]
  expect read(header) == []
}

test "a file that lacks a column, or has one twice, is refused" {
  name = each("topic", "entry", "where", "answer")
  expect refusal_of(header.replace(name, "text")) == ["it has no column called {name}"]
  expect refusal_of("{name},{header}") == ["it has more than one column called {name}"]
  expect refusal_of("") == ["it has no column called topic"]
}

test "a file that isn't CSV is refused" {
  expect refusal_of("{header}a,b,c,\"ok") == ["it isn't CSV: a quote isn't closed, on line 2"]
  expect refusal_of("{header},a,b,title Tea, cake\n,a,b,ok,,")
    == ["row 2: it has more cells than there are columns"]
}

const awkward: [Str] = ["=", "'", "-", "+", "@", ",", ";", "\"", " ", "\n", "\r", "\t", "a", "1"]

test "a cell that was written so that it can't run is read back as it was" (picks: List<u8>) {
  text = "{picks.map(pick => awkward[pick % awkward.size]).join("")}."
  var sheet = Spreadsheet(["topic", "entry", "where", "answer"])
  sheet.add(["", "", text, "title {text}"])
  expect read(sheet.into_text()).map(each => (each.places, each.text))
    == [(Text(text.trim()), "title {text}")]
}
