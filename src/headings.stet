// What a page's headings say about its dates and its parts, before the page is cut.
import ./lines { Line }
import ./wording

pub fn heads_news(line: Line) -> Bool { line.is_called(word => lines.is_news_word(word)) }

pub fn heads_diary(line: Line) -> Bool { wording.heads_diary(line) and not heads_news(line) }
