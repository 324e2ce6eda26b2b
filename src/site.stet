// Reads the pages in the old site's folder, and notes every other file in it.
import io
import extra/mime
import ./doubts { Doubt }
import ./reader { Page }

pub data Site { pages: List<Page> = [], doubts: List<Doubt> = [] }

// Fails if any page can't be read, since each page bears on what's made of the others. Symbolic
// links and hidden folders are reported, and not followed.
pub fn read(path: Path) -> Site {
  folder = io.Folder.open_to_read(path)
  var site = Site {}
  for file in folder.walk(enter: name => not is_hidden(name)) {
    if file.stat.kind is :folder and not is_hidden(file.name) { continue }
    if file.stat.kind is not :file or is_hidden(file.name) or not is_page(file.name) {
      site.doubts.push(Doubt { topic: :not_a_page, place: file.name, text: file.name })
      continue
    }

    bytes = folder.read(file.name)
    source = mime.decode_web_page_strict(bytes, "text/html") catch _ {
      site.doubts.push(Doubt { topic: :encoding, place: file.name, text: file.name })
      mime.decode_web_page_lossy(bytes, "text/html")
    }

    site.pages.push(reader.read(file.name, source))
  }

  site
}

fn is_hidden(name: Str) -> Bool { name.split('/').any(part => part.starts_with(".")) }

fn is_page(name: Str) -> Bool {
  [".html", ".htm", ".shtml", ".xhtml"].any(ending => name.lower_ascii().ends_with(ending))
}
