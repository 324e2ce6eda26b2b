// Diaries that are kept in tables, from the markup to the results.
import ./results { results }

test "a row with a line break in it is one event, on its own day" {
  source = """
    <table><tr><td>Quiz<br>in the hall<td>6 October 2019<td>7pm
    <tr><td>Fair<br>on the green<td>13 October 2019<td>2pm</table>
    """
  expect results([("diary.html", source)]).of("")
    == ["event 2019-10-06 19:00", "event 2019-10-13 14:00"]
}
