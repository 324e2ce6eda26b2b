// Diaries that are kept in tables, from the markup to the results.
import ./results { results }

test "a row with a line break in it is one event, on its own day" {
  source = """
    <table><tr><td>Quiz<br>in the hall<td>6 October 2019<td>7pm
    <tr><td>Fair<br>on the green<td>13 October 2019<td>2pm</table>
    """
  expect results([("diary.html", source)]).of("")
    == ["event 2019-10-06 19:00", "event 2019-10-13 14:00"]
}

table Columns | cells: Str {
  date_first  | "<td>#<td>%<td>@"
  time_last   | "<td>#<td>@<td>%"
  name_first  | "<td>@<td>#<td>%"
  date_last   | "<td>@ at %<td>#"
}

// The @ is the event's name.
table Wording | text: Str {
  short       | "@"
  broken      | "@<br>in the hall"
  bold        | "<b>@</b><br>in the hall"
  paragraphs  | "<p>@<p>in the hall"
  long        | "@ ~"
  stray_end   | "@</font>"
}

test "each row of a diary is one event, whatever is in its cells" (
  columns: Columns,
  wordings: [Wording; 3],
) {
  var source = "<h1>Diary</h1><font face=Arial><table>"
  for at, wording in wordings {
    what = wording.text.replace("@", "Fair {at}x").replace("~", "and stalls ".repeat(30))
    when = columns.cells.replace("#", "{at + 10} October 2019").replace("%", "{at + 1}pm")
    source.add("<tr>{when.replace("@", what)}")
  }

  found = results([("diary.html", "{source}</table>")])
  expect found.entries.size == 3
  for at in 0..3 {
    expect found.of("Fair {at}x") == ["event 2019-10-{at + 10} {at + 13}:00"]
  }
}

test "a day's services in one cell are still an event each" {
  source = "<h1>Diary</h1><table><tr><td>6 October 2019<td>8am Mass<br>6pm Evensong</table>"
  expect results([("diary.html", source)]).of("")
    == ["event 2019-10-06 08:00", "event 2019-10-06 18:00"]
}

test "a sheet's banner is no row of data" {
  source = "<table><tr><td>St Mary<br>Wenlow<td>Notices for 6 October 2019<tr><td>Hello</table>"
  page = source.replace("Notices for", each("Notices for", "Sunday"))
  hello = results([("news.html", page)]).entries.first_where(entry => entry.title == "Hello")
  expect hello?.published == "2019-10-06"
}

test "a rota's empty cell keeps the next name in its column" {
  source = """
    <h1>Rota</h1><table>
    <tr><th>Week</th><th></th><th>Reader</th><th>Coffee</th></tr>
    <tr><td>First</td><td></td><td>&nbsp;</td><td>Ann</td></tr>
    <tr><td>Second</td><td></td><td>Bob</td><td></td></tr></table>
    """
  found = results([("rota.html", source)])
  expect found.entries.map(entry => entry.html)
    == ["<p>Week | Reader | Coffee</p><p>First | | Ann</p><p>Second | Bob</p>"]
  expect found.of("") == ["standing"] and found.rows.is_empty()
}

// The # is a word that's in no other cell.
table Filling | markup: Str {
  word        | "<td>#</td>"
  unclosed    | "<td>#"
  empty       | "<td></td>"
  spaces      | "<td> \n"
  hard_space  | "<th><font>&nbsp;</font></th>"
}

fn Filling.has_text(self) -> Bool { self is :word | :unclosed }

test "each cell's text stays in its column, among those of its own table that have any" (
  grids: [[[Filling; 5]; 3]; 2],
) {
  var source = "<h1>Rota</h1><table><tr><td>", expected = "<p>Thanks</p>"
  source.add("Thanks")
  for number, grid in grids {
    source.add("<table>")
    for at, row in grid {
      var cells = List<Text>()
      source.add("<tr>")
      for column, cell in row {
        word = "x{number}{at}{column}"
        source.add(cell.markup.replace("#", word))
        if grid.any(other => other[column].has_text()) {
          cells.push(if cell.has_text() { " {word} " } else { " " })
        }
      }

      line = cells.join("|").trim_chars(cell_edges)
      if not line.is_empty() { expected.add("<p>{line}</p>") }
    }

    source.add("</table>")
  }

  expect results([("rota.html", source)]).entries[0].html == expected
}

const cell_edges = ascii_set(" |")

test "a cell that spans columns or rows doesn't make a spacer count" {
  source = """
    <h1>Rota</h1><table><tr><td colspan=6>Autumn
    <tr><td rowspan=2>May<td>First<td><td>Al<td>Bo<td>Cy
    <tr><td>Second<td><td><td>Di
    <tr><td>June<td>First<td colspan=3><td>Ed
    """
  expect results([("rota.html", source)]).entries[0].html
    == "<p>Autumn</p><p>May | First | Al | Bo | Cy</p><p>Second | | Di</p><p>June | First | | | Ed</p>"
}

test "an empty cell changes no title, day or merging" {
  top = "<table><tr><td>Week #<td>Day<td>Place<td>Time"
  found = results([
    ("2019-09-22.html", "{top.replace("#", "1")}<tr><td>Saturday<td>5 October<td><td>Fair, 2pm"),
    ("2019-09-29.html", "{top.replace("#", "2")}<tr><td>Saturday<td><td>5 October<td>Fair, 2pm"),
    ("2019-09-30.html", "<table><tr><td>Ann<td><td>Coffee<tr><td><td>Bob"),
  ])
  expect found.of("Fair") == ["event 2019-10-05 14:00 x2"]
  expect found.entries.any(
    one => one.title == "Ann | Coffee" and one.html == "<p>Ann | | Coffee</p>"
  )
}
