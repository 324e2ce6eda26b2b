// Pages of dated stories, from the markup to the results.
import ./results { results }

test "the first story under a page's heading has its date, as the later ones do" {
  heading = each("Parish life", "Sermons")
  source = """
    <h1>{heading}</h1>
    <h2>Sunday 8 September 2019</h2><h3>The lost coin</h3><p>A woman lights a lamp.
    <h2>Sunday 15 September 2019</h2><h3>The lost sheep</h3><p>A shepherd leaves his flock.
    """
  found = results([("a.html", source)])
  expect found.entries.map(entry => "{entry.kind.name} {entry.published else ""} {entry.title}")
    == ["notice 2019-09-08 The lost coin", "notice 2019-09-15 The lost sheep"]
  expect found.texts_of("label") == [heading] and found.rows.size == 3
}
