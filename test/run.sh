#!/bin/sh
# Runs the built program, $PROGRAM, on the example site and on a real disk's oddities.
set -eu
example="$(dirname "$0")/../example"

expect_exit() {
  expected_code=$1
  shift
  code=0
  "$@" > stdout 2> stderr || code=$?
  if [ "$code" != "$expected_code" ]; then
    echo "$*: expected exit code $expected_code, but got $code: $(cat stderr)"
    exit 1
  fi
}

expect_text() {
  grep -qF -- "$2" "$1" || { echo "expected '$2' in $1, but got: $(cat "$1")"; exit 1; }
}

expect_exit 0 "$PROGRAM" "$example" out
expect_text stdout 'Read 7 pages, and merged 6 repeats.'
expect_text stdout 'Notices: 6. Events: 9. Standing information: 3.'
expect_text stdout 'review.csv has 67 rows'
expect_text out/import.json '"date": "2013-10-05"'
expect_text out/review.csv "Mon 24 December,the weekday doesn't agree with 2019"
if grep -q 'Parish office' out/import.json; then echo 'the footer was imported'; exit 1; fi

# The same site always gives the same results, and they're never replaced.
expect_exit 0 "$PROGRAM" "$example" again
diff -r out again
expect_exit 2 "$PROGRAM" "$example" out
expect_text stderr 'OUT already exists'

# The answers that README.md shows.
cat > answers.csv <<'END'
topic,entry,where,answer
year_missing,pcc,notices/2019-09-22.html:15,date 2019-10-08
,a-new-curate,news.html,notice; title Our new curate
END
expect_exit 0 "$PROGRAM" "$example" answered --answers answers.csv
expect_text stdout 'Notices: 7. Events: 8. Standing information: 3.'
expect_text stdout 'review.csv has 69 rows'
expect_text stdout 'Answers used: 2. Stale: 0. Rows left to check: 5.'
expect_text answered/import.json '"date": "2019-10-08"'
expect_exit 0 "$PROGRAM" "$example" answered-again --answers answered/review.csv
diff -r answered answered-again

# Links and pipes are reported, and not opened.
mkdir site
echo '<h1>About</h1>Hello' > site/about.html
echo 'Private' > private.html
ln -s ../private.html site/link.html
mkfifo site/pipe.html
expect_exit 0 "$PROGRAM" site odd
expect_text odd/review.csv 'not_a_page,link.html'
expect_text odd/review.csv 'not_a_page,pipe.html'

# A link doesn't get the results into the site either.
ln -s site alias
expect_exit 2 "$PROGRAM" site alias/out
test ! -e site/out
