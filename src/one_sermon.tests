// A page with just one sermon, from the markup to the results.
import ./results { Results, results }

// Shows each entry's kind, when it was published, its title and its text.
fn Results.shown(self) -> List<Text> {
  @entries.map(entry => "{entry.kind.name} {entry.published else ""} {entry.title}: {entry.html}")
}

test "a subheading or a rule doesn't cut a sermon" {
  text = "<p>In the name of the Father.</p><h2>The shepherd</h2><p>He left the flock.</p>"
  found = results([("sermons/2019-09-15.html", "<h1>The lost sheep</h1>{text}<hr><p>Amen.</p>")])
  expect found.shown() == ["notice 2019-09-15 The lost sheep: {text}<p>Amen.</p>"]
  expect found.rows.size == 1
}

test "a sermon that only its top line dates is a notice of that day" {
  text = "<p>Sunday 15 September 2019</p><p>She swept.</p><h2>The lamp</h2><p>She lit it first.</p>"
  found = results([("sermons/coin.html", "<h1>The lost coin</h1>{text}")])
  expect found.shown() == ["notice 2019-09-15 The lost coin: {text}"]
  expect found.count("posting_date") == 1 and found.rows.size == 1
}
