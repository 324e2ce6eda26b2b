// Numbered lists, from the markup to the results.
import ./results { results }

fn bodies(path: Str, source: Str) -> List<Text> {
  results([(path, source)]).entries.map(entry => entry.html)
}

test "a numbered list keeps its numbers" {
  items = "<li>Have your banns read.</li><li>Choose your hymns.</li>"
  source = "<h1>Weddings</h1><p>Once you have met the vicar:</p><ol start=\"3\">{items}</ol>"
  expect bodies("weddings.html", source)
    == ["<p>Once you have met the vicar:</p><ol start='3'>{items}</ol>"]
}
