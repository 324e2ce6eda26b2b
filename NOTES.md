# Notes

## Rules that must always hold
1. None of my text is lost. Every block is in an entry, is recognized as site furniture, or is reported, whatever I answer.
2. Announcements that differ in a date or a time are never merged, also where the date stands above them or is in words that were added, and whatever I answer.
3. An announcement that's repeated from sheet to sheet is one entry, however the sheets are headed, apart from the heads listed under "Sheets". Growing never parts such repeats.
4. A missing year is filled in only when the page's date and the stated weekday agree. A date that I answer isn't a filled-in year, and fills in none.
5. Whatever was left out or guessed is on the review list, and every row that needs a person is at the top. A guess about a grown entry's kind or title is listed once, for its longest wording.
6. My old site and my earlier results are never changed, and I never get an import without its review list.
7. Nothing from the old pages can run as a script in the new site, or as a formula in my spreadsheet. `title` and `section` are plain text, for the content system to escape.
8. The date at the head of a sheet is never taken for a day of its diary.
9. On a page that holds sermons, none is cut into weekly notices, or loses its title. A page with one sermon gives one notice. On any other, a subheading or a rule still begins another entry.
10. Weekly sheets on the same site as sermons are still cut, and their repeats still merge.
11. An answer changes only the entries that it names, whatever the order of my rows. None changes an id, `html` or `dates_mentioned`, or causes another merge.
12. Running again with the new review.csv as my answers gives the same import.
13. An entry that has grown is imported with its fullest wording, and the day that it first came out.
14. A sum of money never dates anything.
15. A time keeps announcements apart whether I write it "7.30" or "7:30".
16. Where repeats share a date whose year is known, another date's passing doesn't part them, apart from the cases under "Merging".

## Other rules

### Reading
- Pages are the .html, .htm, .shtml and .xhtml files. Symbolic links, and hidden files and folders, are reported and not read.
- A page that isn't UTF-8 and names no character set is read as Windows-1252, and reported.
- Comments, and hidden or struck-out text, are reported and not imported. Text that only a style sheet hides is imported.
- A row of a data table becomes one line, with " | " between its cells. A row with several lines in a cell, or a long one, does so only if it has a cell that's just a time, or is one of several with a date in a later column.
- In `html`, a row keeps each empty cell that lies between two with text, as in "First | | Ann", unless its column is empty in every row. A cell of spaces, or with only a picture, is empty. One that spans columns counts once for each, and a cell's text is in its first column. Titles, dates and merging don't see empty cells.
- A link with no `</a>` ends at the next `<a>`, even one with no address, or with the element that it's in.
- A link within the old site is rewritten as a path from its top, and reported. The links of a date or a label that's left out are in its row's `outcome`. Those of furniture aren't listed.

### Furniture
- Text is repeated if it's on three different pages, or on both pages of a site that has two. A run of three or more repeated links is a menu, wherever it is.
- Other repeated text is furniture only at the top or the bottom of a page, and never if it has a date. It also has to read like a footer, be on most pages, or lie in a short banner or footer. Text that's only on dated issues is, in doubt, an announcement.

### Dates and times
- A page's date is the most exact of those in its file name, a heading that names an issue, and a title that no other page shares. On a tie they count in that order, and a conflict is reported. Failing those, it's the "last updated" line. A file's own time is never used.
- A "last updated" or "posted" line has only those words, its date, and perhaps who wrote it. "Update: now on 12 October" is an announcement. A copyright or webmaster's line that says "last updated" before its date is such a line too. In a longer line, a date straight after "updated" or an opening "posted" is no event's day.
- A line that dates the next issue, newsletter, magazine or the like is an announcement, and dates nothing else. That covers "next month's parish magazine", and "Next newsletter" straight over a plain date. "Notices for next Sunday" dates what follows.
- The page's date and a weekday "agree" when the day falls on that weekday within six months of the page's date, or later in the page's own year. A page that gives only a year can fill in only that year. On a page that covers years, the date that it puts on that part of itself counts.
- A stated year is kept even if the weekday disagrees, and that's reported. A year before 1990 is history, and dates nothing. A two-digit year is from 1970 to 2069, and is reported. After a month's name it needs a mark, as in "5-Oct-19" or "5 Oct '19".
- A date's weekday stands straight before it, before it with only "morning", "afternoon", "evening" or "night" and perhaps a comma between, or alone in round or square brackets straight after it. If there's one on each side, the first counts. After a range or a list of days, the brackets are the last day's.
- The start of "28 September - 2 October 2019" has the year of its end, if the range ends in the same month or the next. "Postponed from 5 to 12 October" is no range, and nor is one that would end before it begins.
- A day without its month, such as "Saturday 5th", isn't a date, and nor is a feast. A number before a date isn't a day if it's part of a figure, follows a word such as "session", or has no weekday where the date has one. After another word, as in "Week 2 - 20 March", it's read as a day, and reported.
- A sum is a figure with any currency sign before it, or touching its end, or with "€" after it. It takes in its thousands, its pence, and the other end of "£7.50-8.50" or "£2000-2100". No part of it is a year, a day or a time.
- "7.30" is no time inside a date, if a point or a colon joins it to a number before it, a point to one after it, or "%" follows it. Nor is a chapter and verse after a book of the Bible, in full or in short. That covers those that follow it after a semicolon or a dash, but not a figure with a colon after a reading with a point.
- Without am or pm, 1 to 7 o'clock is after noon and 8 to 11 is before it. "11.30 Midnight Mass" is the half past eleven that's nearer to midnight, and the 2 of "2 and 4pm" is the last before 4pm. Each is reported.

### Cutting and classifying
- A page is cut if its name, title or first heading says news or diary, if it's a dated issue, or if it has a news section or two dated parts. Any other page is one entry.
- An entry begins at a heading, a short bold line, a rule or a date. Without a title, each paragraph of a week's notices is an entry, while a dated story runs to the next date. A line that's only a date heads a week's notices if it says "Sunday", "week" or "notices", if it's a Sunday with a diary under it, or if all such lines on the page are Sundays.
- A heading over two or more dates in one style is a label, also where each has titles under it. If it's the page's own heading, has no date, and has just one date between it and the first story's title, it doesn't keep those stories from merging with another page's.
- An event has a date, and a time or a word such as "concert", and doesn't look back as "thanks" does, unless its day is still to come. Standing information is an uncut page, something regular such as "every Thursday", or an undated part of a page that isn't called news. The rest are notices.
- Of several days, an event is on the first that has a time beside it, or else on the first, as an `event_day` guess. It has at most one such row, for all of its repeats.
- An event's start is an `event_time` guess if it's in the hour from midnight, or follows "until", "by" or a number that may be a time. So is one such as "19.30" that doesn't follow "at", "from" or "until", unless one of the event's times has a `half_of_day` row.

### Sheets
- A sheet's head is in its first four blocks: its date, and any names above, beside or under that, such as "Trinity 13". The names are reported and not imported.
- The date is a Sunday, or the day that dates the page. On a dated page, a Sunday can be up to a week earlier or six days later. Elsewhere it has no other in its style before any diary. A date heading at the top that isn't a Sunday is the page's own on the same terms, if that diary is at least as prominent.
- A page with such a head is a sheet if it's a Sunday's, and shares a paragraph with another day's page. A single word doesn't count, and nor does a time with no date. It's also one if it's named for a feast, and its own name or a heading dates it, or it's one of a series. A series is the pages whose paths differ only in figures and months. If half of a series are sheets, all are.
- Otherwise a page isn't a sheet if most of its paragraphs are over 400 bytes, or if it looks like one event: its title names a gathering, or it gives a time straight after its date. If it's filed as "week15" or "2019-09-15", that takes both. A feast's repeats count even so.
- Nor is a diary page, one whose path or first line says "services", or one that opens with the first of several date headings. Nor is one that opens with a month straight over a day, unless its name or title gives it a month.
- A title in the style of a later notice's isn't a name, unless it's a feast's and opens the page, with a full date. A plain line such as "Sunday 22 September 2019 - Gift day" is a head only if it opens the page or names a feast. A title under the date, or on a sheet with no date at its head, is a name only if it would keep a repeat from merging. It has to be a feast's, or a first- or second-level heading that names no gathering.
- Where these rules find no head, the notices under its name run together, and their repeats aren't merged. That also happens if:
  - Neither the head nor the file name gives the day. If nothing says "notices" either, the page is one entry.
  - The head has a time, or ordinary text between its name and its date.
  - The head has no date, and only a title such as "Welcome" that's the same each week.
  - Several weeks are on one page, with a name above or before each date. With the name after it, as in "Sunday 15 September 2019 - Harvest", the page needs a diary heading. That line then heads its week as a bare date does. Over a single paragraph it's also that paragraph's title, unless it's a sheet's head.

### Diaries
- A section is a diary if its heading says "diary", "calendar", "events", "what's on", "this week" or "next week", though "This week" at the head of a sheet names the sheet. In a dated sheet, so is a table whose rows begin with dates, as far as its last row. A heading such as "Raised in three days" begins none.
- In a diary, a date makes an event if it begins a line or a row, and on a diary page wherever it is. Such a line isn't a story, and ends an entry that's on another day. "1 December - Advent Sunday" is an event there, unless something is listed under it.
- The entries of a diary in news are published on its sheet's or its week's date, which fills in their years, is never one of its days, and holds again after it. The diary ends at a date heading that's more prominent than its own, or that says "notices" or the like, which is the next week's date.
- Where one of its days is a Sunday in the style of its week's or its sheet's date, each event as far as the next date heading has an `event_day` guess. The style is the level of heading, or bold, or plain.
- After a dated line that's an entry of its own, a bold title whose next line has a time is on that day, as an `event_day` guess. Neither may have a date, and the title can't be a general one such as "Coming up". Other lines and other such titles may come between. Its entry ends at the next line that begins with a day, or is just a date or a month.
- If the dated line is itself under such a title, the diary puts its titles first, and each takes the date below it. A title can also do that if its time isn't on the next line, or if the dated line above is the only one under a title such as "October". A diary whose own heading is only bold ends at the next bold title, unless it's a diary page.

### The date that an announcement stands under
- An announcement that names no date of its own and isn't regular belongs to the date heading above it. Outside news, it also belongs to a dated line, which is a line or a row that begins with a date. In news it needs a time to belong to a heading.
- The date of an issue doesn't count: a sheet's own, a heading that says "notices", "week" or the like, or a month or a year alone in news.
- "Tomorrow", "next Sunday" and another weekday are dates of an announcement's own. "Tonight" and the weekday that it stands under aren't. A deadline is one only in news.
- Outside news, a time with no weekday isn't regular under any date, so "Monthly quiz at 7pm" under two months is two notices. Under a month with no year, only what says "monthly" or "month" stops being regular. "Fridays" and "Mon-Fri" name a weekday, and "weekdays" doesn't.
- Outside news, one with a time is an event on that day, and its text shows the date. That's an `event_day` guess, unless it's plain, as under a diary's date heading.
- The nearer date wins. What a date heading would make an event moves to a nearer dated line, as an `event_day` guess, even if it has no time or is regular, and doesn't show the heading's day. A line that only repeats that day changes nothing.
- A date heading reaches to the next one, or a more prominent heading. Past a heading that's only as prominent, or any heading if the date is plain text, announcements are kept apart but don't become events. That doesn't apply to bold lines, or to headings like the one directly under the date. A heading such as "6 October - Harvest" reaches over the lesser headings under it, as far as a rule.
- A dated line reaches to the next heading or rule, or the next line that begins with a date or a day such as "Sat 12th". After it, the heading's day holds again.
- In a dated sheet, a later date heading is a day that the sheet looks ahead to, and a list of events under it stays on that day. That doesn't apply to the coming Sunday at the top of the sheet, or to a Sunday that heads another week: it stands over a diary, or ends one in the style of the week before.
- These keep announcements apart, but make no event:
  - A day such as "Sat 12th", the "morning" or "evening" of a date heading, and a heading's month or year outside news.
  - A date or a year in any heading over the entry, or in the `<title>` of a page that isn't cut. One in its `section` is among its dates if its year is known, and any guess about it is reported.
  - For what has a time, a weekday in news or a month in a diary that has only marks beside it, on its line or in a row's first cell. It reaches to the next like it, a heading, a rule, a line that's just a date, or the end of a table that it's in. As a heading, it reaches over lesser ones. A month reaches over days such as "Sat 12th", and of it and a dated line, the nearer counts.

### Sermons and letters
- A page holds sermons if its path, its first heading or the line that gives its date says "sermon", "homily", "reflection" or "letter", and none of them says "notices", "sheet", "newsletter" or "bulletin". These are whole words, in any case, singular or plural. Such a page is never a sheet, but counts as another day's page when the sheets are found.
- Its first heading is the first heading or short bold line that isn't furniture. One that opens the page and was set aside counts too, unless it has a link, or also opens an undated page, as the site's banner does.
- The line that gives its date is the first of its first four blocks to name a day or a month. It has to be only a date, to be one that could head a sheet, or to agree with any date that the page has already, as a Sunday within six days does. A sentence counts only as the page's first text, with the page's own day. A line of a diary doesn't count, and nor does the first of several dated titles.
- It has just one sermon if its file name or that line gives its day, no other heading names a date, no other line is just a date, and it has no diary. A "last updated" line doesn't count. That sermon has its subheadings in its text, even if its year can't be filled in, and is never merged with another day's. If only the line gives the day, that's a `posting_date` guess. It has a `kind` guess if its text has a time or another date.
- Any other sermon is dated, cut, titled and classified as a story is. An undated one that's alone on its page is standing information, unless the page is called news. What would have been an event outside a diary is a notice, with one `kind` guess.
- A sermon's paragraphs stay together, even one that another sermon shares. So do its title and date, even if the date is the more prominent, or a rule or a bold line follows them. Bold words that open a paragraph don't end it, unless it has no date and its first paragraph opens that way too.
- A heading over one sermon is its title, even if it says "news", but "Sermons" alone is a label. With no other title, a date heading such as "Sunday 15 September 2019 - Trinity 13" both dates and titles it. Of two headings above its text, the lower is the title and the upper the `section`, unless the date is above both, or the lower is a bold line or has the date in it.
- On a page with one sermon, the upper is the title too if the lower is the first of several in its style and has no date under it, or if only the line at its top dates a page that isn't called news. A heading that follows a lesser line, such as "Preached on 15 September", is a `title` guess.

### Merging
- Repeats have the same words and links, apart from case, spacing and punctuation. A mark between two numbers counts, and so does the dash of a range. The earliest with the longest wording is imported.
- "On Tuesday", "next week", "in a fortnight", and "in" a number of days or weeks (in figures, "a", or "one" to "ten") differ in a date from sheet to sheet. "Every Tuesday" doesn't.
- Wherever issues are put in order, a month counts as its first day and a year as its last. What's dated only by a year repeats anything from that year, so the same notice on two years' pages is two entries.
- A date whose year is unknown is merged only between dated issues. It's taken for the next such day after its issue, but stays the same day once it has passed if the announcement has a full date, in it or above it. That holds for growing and for `merge` too.
- A date's passing parts repeats in three cases: all of their full dates are past and they're over six months apart, a weekday no longer fills in a year because its date is over six months past, or an event that looks back has become a notice.
- Entries that share a title but weren't merged are reported, unless they're events on different days.

### Growing
- Once exact repeats are merged, an entry has grown into another of its kind that first came out on a later day, begins with all of its words and just its links, and goes on with more words. Whatever keeps repeats apart keeps these apart too, such as another heading over them. What's dated only by a "last updated" line counts as undated. A sermon that's titled by its date heading or its page's `<title>` doesn't grow into an entry with another title.
- The added words begin a new paragraph, or follow a full stop, "!" or "?" and a space, even that of "p.m.". A line break counts as a space, and a closing quote or bracket doesn't. Marks alone aren't words. They may give one of its dates or times again, or name a weekday or a month that isn't read as a date, as in "Not in August."
- If it could grow into several, it joins the one that came out first, which may grow in its turn. Several may grow into one, unless that would join two across a long pause, and then it takes the one that came out first. Each wording came out on its own first day, but a pause is counted from the last time that any wording appeared. Ties go by page name and line.
- A grown entry has all of the sources, earliest first, and the place in the import and the turn for an id of the earliest. Its `merged` row has all that follows its shortest wording as the `outcome`, as the longest writes it. Its `kind` and `title` rows name only the places of the longest wording, and other guesses are listed for every wording.

### Writing
- In `html`, a numbered list stays numbered, and each item has the number that it had, in figures even if it had letters. Lists aren't nested, so one that's broken by another, or whose numbers jump, goes on as a new list from that number. An entry that's cut out of a numbered list shows no number.

### Answers
- The file has commas, and its four columns in any order. Capitals in its headings and answers, and spaces around a cell, don't count. It can't be read if it has one of the four twice, or an answered row has text beyond the last heading. Rows with no answer are skipped. Rows are numbered as a spreadsheet shows them, so a blank line counts, and a line break in a cell doesn't.
- A day is written in full, as 2019-10-08, and a last day can't be before its first. A time is 19:45 or 9:30, and may end after midnight.
- An answer belongs to each row that the run would list without answers, with the same `topic`, `entry` and first place in `where`. An added row's `where` is one of the entry's pages before any merge, with no line. If several of my rows match one row, it keeps all of their answers, with any title last. Saying the same thing twice is no disagreement.
- An unreadable or impossible answer is refused even if it's stale, and so is anything but `ok` with no `entry`. Otherwise a stale answer is never refused. Unless it's just `ok`, it's the `text` of its row, with its old topic as the `outcome`.
- Answers are also refused if they give a time to what isn't an event, or any other change to an entry that's dropped or merged away. An entry can't be merged with itself or an unknown id, into two others, or into one that's merged away itself.
- Each row that I answered or added is marked `answered`, and so are the other rows of an entry that's gone. That entry's words are in a `dropped` or a `merged_away` row, whose `outcome` has its links. A replaced title has an `old_title` row, unless the new one is the same.
- After a `merge`, an entry has its own sources and then the others', and the earliest `published`, unless I set that.
- A `merge` goes by what the pages say, and not by my `date` or `time`. Each has to give the same dates and times, though it may give one twice. If there are several times, they and the dates have to be in the same order. Events have to start and end alike.
- Nor may they name different weekdays, days of the month, months or years apart from their dates, as "every Tuesday" and "every Friday" do, or "this month" and "next month". Any number from 1990 to 2199 counts as a year there, unless it's a price. One that names none may be merged with one that does.
- A day that can't be told, such as "tomorrow" or a date with no year on an undated page, is never merged. Nor are two with a time or a date, but no full date, that appeared over six months apart, unless one is standing information.
