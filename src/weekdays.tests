// What follows a weekday or a month that stands alone, from the markup to the results.
import ./results { notices_for, parish }

test "funerals in the rows after a Tuesday's and a Friday's are two notices" {
  rest = "<td>Mass at 9am\n<tr><td><td>Funeral at 2pm\n</table><p>The office opens at 10am.</p>"
  first = "{notices_for(15)}<p>Flowers by Ann.<table><tr><td>Tuesday{rest}<p>A scarf was found."
  second = "{notices_for(22)}<p>Flowers by Bob.<table><tr><td>Friday{rest}<p>The gate is mended."
  found = parish([("notices/2019-09-15.html", first), ("notices/2019-09-22.html", second)])
  expect found.of("Funeral") == ["notice", "notice"] and found.of("office") == ["notice x2"]
  expect found.totals() == (9, 0, 1, 20)
}

test "quizzes under two months of a diary are two notices" {
  source = "<h1>Diary</h1><p>October<p>Quiz night at 7pm<p>November<p>Quiz night at 7pm"
  expect parish([("diary.html", source)]).of("Quiz") == ["notice", "notice"]
}
