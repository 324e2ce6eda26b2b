import ./reader

fn phrasing(source: Str) -> Phrasing {
  phrasing_of(reader.read("a.htm", source).blocks.map(block => passages.read(block, none, none)))
}

fn goes_on(shorter: Str, longer: Str) -> Bool { phrasing(longer).continues(phrasing(shorter)) }

test "more words may begin a paragraph, or follow the end of a sentence and a space" {
  longer = each(
    "See Joan. Do come",
    "See Joan! Do come",
    "See Joan?&nbsp;Do come",
    "<b>See Joan.</b> (Do come.)",
    "See Joan. £5",
    "See Joan.<br>Do come",
    "See Joan<p>Do come",
    "See Joan<br><br>Do come",
    "See Joan:<li>tins",
    "SEE<p>Joan. Do. Come.",
  )
  expect goes_on(each("See Joan.", "see, Joan", "See. Joan!"), longer)
}

test "other words don't continue it" {
  longer = each(
    "See Joan.",
    "See Joan or Peter.",
    "See Joan, or Peter.",
    "See Joan; do come",
    "See Joan<br>or Peter.",
    "See Joan.Do come",
    "(See Joan.) Do come",
    "See Joanna. Do come",
    "See Jean. Do come",
    "Do come. See Joan.",
    "See Joan. ☺",
    "See Joan.<p>***",
    "See.",
  )
  expect not goes_on("See Joan.", longer)
}

test "nothing continues a text with no words" { expect not goes_on("***", "***<p>Do come") }

test "a full stop between two numbers ends a sentence only if a space follows" {
  expect goes_on("Tickets are £5.", "Tickets are £5. 20 are left.")
  expect not goes_on("Tickets are £5.", "Tickets are £5.20 each.")
  expect not goes_on("Rooms 1-4.", "Rooms 1, 4. Do come")
}

test "the same links have to come before the added words" {
  shorter = "Give <a href=roof>here</a>."
  expect goes_on(
    shorter,
    each(
      "{shorter} Thanks",
      "{shorter} <a href=tower>More</a>",
      "<a href=roof>Give here. Thanks</a>",
      "<a href=roof>Give here.</a><a href=tower> More</a>",
    ),
  )
  expect not goes_on(
    shorter,
    each(
      "Give here. Thanks",
      "Give <a href=tower>here</a>. Thanks",
      "Give here. <a href=roof>Thanks</a>",
      "<a href=x>Give</a> <a href=roof>here</a>. Thanks",
    ),
  )
  expect not goes_on("Give here.", "{shorter} Thanks")
}

test "the added words are as the longer writes them" {
  (longer, added) = each(
    ("See Joan. Do come!", "Do come!"),
    ("(SEE, Joan!) (Do come.) Or not.", "(Do come.) Or not."),
    ("See<p>Joan<p>£5 each<br>or less", "£5 each or less"),
    ("See Joan,or Zoë. Do come", "or Zoë. Do come"),
  )
  expect added_words(reader.read("a", "See Joan.").blocks, reader.read("b", longer).blocks) == added
}
