test "datelines" {
  text = each(
    "12 March 2019",
    "Notices for Sunday 10th March",
    "3rd Sunday of Lent – 24/3/19",
    "March 2019",
    "2013 archive",
  )
  expect is_dateline(lines.parse(text, none))
}

test "a line with anything more to say isn't a dateline" {
  text = each("Fete, 15 June 2019", "15 June 2019 at 2pm", "12 May 1862", "Budget 2019", "News", "")
  expect not is_dateline(lines.parse(text, none))
}
