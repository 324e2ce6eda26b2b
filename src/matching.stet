// Finds the rows of the review list that my answers belong to.
import unicode
import ./answers { Answer }
import ./records { Record }
import ./review { Row }

// What a row is known by. One that I add has no topic, and a page for its place.
pub data Key { topic: Text, entry: Text, place: Text }

// Places are trimmed, as my cells are.
pub fn key_of(row: Row) -> Key {
  Key { topic: row.finding.topic, entry: row.finding.entry, place: unicode.trim(row.places[0]) }
}

// The keys of the rows that are listed without answers, and of those that I may add.
pub fn keys_of(rows: [Row], imported: [Record]) -> Set<Key> {
  var keys = Set.of(rows.map(row => key_of(row)))
  for record in imported {
    for source in record.sources {
      keys.add(Key { topic: "", entry: record.id, place: unicode.trim(source.page) })
    }
  }

  keys
}

// A page's name may have a comma, so the first place is the longest that fits.
pub fn find(answer: Answer, keys: Set<Key>) -> Key? {
  var places: Str = answer.places
  loop {
    key = Key { topic: answer.topic, entry: answer.entry, place: unicode.trim(places) }
    if keys.has(key) { return key }
    places = places[..try places.find_last(',')]
  }
}
