#!/bin/sh
# Runs the built program on 25 years of weekly sheets, and on pages of awkward shapes.
set -eu
mkdir site odd

awk 'BEGIN {
  menu = "<a href=/>Home</a> <a href=news.html>News</a> <a href=about.html>About</a>"
  for (year = 2000; year < 2025; year++) for (month = 1; month <= 12; month++) {
    for (day = 1; day <= 22; day += 7) {
      file = sprintf("site/notices-%d-%02d-%02d.html", year, month, day)
      print menu "<h1>Notices</h1>" > file
      for (n = 0; n < 20; n++) {
        printf "<h3>Talk %d</h3><p>On 28/%d/%d at 7pm in the hall.<p>", n, month, year > file
        print "All are welcome, and there will be tea and cake for those who stay to help." > file
      }
      print "<hr>&copy; " year " PCC" > file
      close(file)
    }
  }
}'

"$PROGRAM" site out > summary
grep -qF 'Read 1,200 pages, and merged 18,000 repeats.' summary
grep -qF 'Notices: 0. Events: 6,000. Standing information: 0.' summary

# The same years, with a name above or beside each Sunday's date, and nothing but untitled notices.
mkdir named
awk 'BEGIN {
  split("January February March April May June July August September October November December", names)
  split("31 28 31 30 31 30 31 31 30 31 30 31", lengths)
  year = 2000; month = 1; day = 2
  for (week = 0; week < 1300; week++) {
    file = sprintf("named/week%04d.html", week)
    date = "Sunday " day " " names[month] " " year
    if (week % 2) print "<h1>Trinity " week % 20 "</h1><h2>" date "</h2>" > file
    else print "<h1>" date " - Gift Day</h1>" > file
    print "<p>Helpers wanted for team " int(week / 4) ".<p>Flowers from house " week "." > file
    close(file)

    size = lengths[month] + (month == 2 && year % 4 == 0)
    day += 7
    if (day > size) { day -= size; month++ }
    if (month > 12) { month = 1; year++ }
  }
}'

"$PROGRAM" named named-out > summary
grep -qF 'Read 1,300 pages, and merged 975 repeats.' summary
grep -qF 'Notices: 1,625. Events: 0. Standing information: 0.' summary

# The same pages are sermons if their folder says so.
mkdir preached
cp -R named preached/sermons
"$PROGRAM" preached preached-out > summary
grep -qF 'Read 1,300 pages, and merged 0 repeats.' summary
test "$(grep -c 'Helpers wanted.*Flowers from' preached-out/import.csv)" = 1300

repeat() { awk -v text="$1" 'BEGIN { for (n = 0; n < 50000; n++) printf "%s", text }'; }
repeat '<font><b>x </i>' > odd/unclosed.html
repeat '<table><tr><td>x' > odd/nested.html
{ echo '<li><div>'; repeat '<font>'; repeat '<p>x</p>'; } > odd/deep.html
repeat 'Sat 5 May 2018 at 7pm, ' > odd/news-in-one-line.html
repeat '1, 2, 3/' > odd/news-numbers.html
repeat '<h3>Same</h3>Tomorrow' > odd/news-same-title.html
repeat '<p>5 May 2018<p>x' > odd/news-datelines.html
repeat '<tr><td>5 May 2018<td>Fair<tr><td><td>Quiz at 7pm' > odd/diary-rows.html
repeat '<a href=x>x</a><br>' > odd/links.html
repeat '<h2>Sunday 6 May 2018</h2>x<h3>Diary</h3>Sat 12 May - Fair' > odd/news-weeks.html
repeat '<h2>Sunday 6 May 2018</h2><h3>Coin</h3>x<p>y' > odd/sermons.html
{ echo '<h1>Coin</h1>'; repeat '<h2>Lamp</h2>At 9am<hr>y'; } > odd/sermon-2018-05-06.html
{ echo '<ol reversed>'; repeat '<li>y<ol><li>z</ol>'; } > odd/steps.html
repeat '<tr><td rowspan=3>a<td colspan=9><td>b<td><td>c' > odd/rota.html
repeat '<p>Sat night, 5 May (Sat)<p>Weekly at 9am' > odd/services.html
"$PROGRAM" odd odd-out > summary
grep -qF 'Read 15 pages' summary
test "$(grep -c 'sermon-2018-05-06.html' odd-out/import.csv)" = 1

# Every row of the 25 years is answered, and the new list gives the same import again.
awk 'NR > 1 { sub(/,("")?\r$/, ",ok\r") } { print }' out/review.csv > all-ok.csv
"$PROGRAM" site all-ok --answers all-ok.csv > summary
grep -qF 'Stale: 0. Rows left to check: 0.' summary
cmp out/import.json all-ok/import.json

# Of 50,000 look-alikes, half are merged into the first by one answer, and the rest are dropped.
mkdir alike
awk 'BEGIN { for (n = 1; n <= 50000; n++) print "<h3>Tins</h3>At £" n }' > alike/news.html
awk 'BEGIN {
  printf "topic,entry,where,answer\nlook_alike,tins,news.html:1,merge"
  for (n = 2; n <= 25000; n++) printf " tins-%d", n
  print "; title Jars"
  for (; n <= 50000; n++) print ",tins-" n ",news.html,drop"
}' > alike.csv
"$PROGRAM" alike alike-out --answers alike.csv > summary
grep -qF 'Read 1 page, and merged 24,999 repeats.' summary
grep -qF 'Answers used: 25,001. Stale: 0. Rows left to check: 0.' summary
"$PROGRAM" alike alike-again --answers alike-out/review.csv > summary
diff -r alike-out alike-again

# Notices that grow: 12,500 twice over, one in 12,500 ways, one by 50,000 sentences at once, and one
# by a sentence on each of 300 sheets.
mkdir growing
awk 'BEGIN {
  for (n = 1; n <= 12500; n++) {
    text = "<h3>Rota</h3>It is <a href=https://example.org/" n ">here</a>."
    print text "<h3>Tins</h3>Wanted." > "growing/2019-09-01.html"
    print text " Do look!<h3>Tins</h3>Wanted. Box " n "." > "growing/2019-09-08.html"
    print text " Do look!<p>And sign." > "growing/2019-09-15.html"
  }
  print "<h3>Roof</h3>It leaks." > "growing/news-2019-07.html"
  printf "<h3>Roof</h3>It leaks." > "growing/news-2019-08.html"
  for (n = 0; n < 50000; n++) printf " Still." > "growing/news-2019-08.html"
  text = "<h3>Bells</h3>They ring."
  for (n = 0; n < 300; n++) {
    file = sprintf("growing/%d-%02d-15.html", 1990 + n / 12, 1 + n % 12)
    print (text = text " Dong.") > file
    close(file)
  }
}'
"$PROGRAM" growing growing-out > summary
grep -qF 'Read 305 pages, and merged 37,800 repeats.' summary
grep -qF 'Notices: 25,002. Events: 0. Standing information: 0.' summary
test "$(grep -c '^merged,merged,Rota,Do look! And sign.,' growing-out/review.csv)" = 12500

# 50,000 each of unclosed links, sums, times with a point, lone weekdays, titles after dated lines,
# next issues, and dates with no year beside full ones.
mkdir misread
repeat '<a href=x><b><div>x' > misread/links.html
repeat '£2013.10-7.30, Luke 1.10;' > misread/news-sums.html
{ echo '<p>'; repeat '* '; echo Tuesday; repeat '<table><tr><td>Mass 7.30</table>'; } > misread/news.html
repeat '<p>5 May 2018 - Fair<p><b>Evensong</b><p>At 6pm' > misread/diary.html
{ echo '<p><b>'; repeat 'next magazine '; echo '2018'; } > misread/next.html
{ echo '<p>Supper'; repeat ' 5 May 2018 or 3 June;'; } > misread/2018-04-29.html
"$PROGRAM" misread misread-out > summary
grep -qF 'Read 6 pages' summary
test "$(grep -c '^"mass-7-30.*,"notice",' misread-out/import.csv)" = 50000
test "$(grep -c '^"evensong.*,"2018-05-05","","18:00",' misread-out/import.csv)" = 1
