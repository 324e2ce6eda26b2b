#!/bin/sh
# Runs the built program, $PROGRAM, on the example site and on a real disk's oddities.
set -eu
example="$(dirname "$0")/../example"

expect_exit() {
  expected_code=$1
  shift
  code=0
  "$@" > stdout 2> stderr || code=$?
  if [ "$code" != "$expected_code" ]; then
    echo "$*: expected exit code $expected_code, but got $code: $(cat stderr)"
    exit 1
  fi
}

expect_text() {
  grep -qF -- "$2" "$1" || { echo "expected '$2' in $1, but got: $(cat "$1")"; exit 1; }
}

expect_exit 0 "$PROGRAM" "$example" out
expect_text stdout 'Read 7 pages, and merged 6 repeats.'
expect_text stdout 'Notices: 6. Events: 9. Standing information: 3.'
expect_text out/import.json '"date": "2013-10-05"'
expect_text out/review.csv "Mon 24 December,the weekday doesn't agree with 2019"
if grep -q 'Parish office' out/import.json; then echo 'the footer was imported'; exit 1; fi

# The same site always gives the same results, and they're never replaced.
expect_exit 0 "$PROGRAM" "$example" again
diff -r out again
expect_exit 2 "$PROGRAM" "$example" out
expect_text stderr 'OUT already exists'

# Links and pipes are reported, and not opened.
mkdir site
echo '<h1>About</h1>Hello' > site/about.html
echo 'Private' > private.html
ln -s ../private.html site/link.html
mkfifo site/pipe.html
expect_exit 0 "$PROGRAM" site odd
expect_text odd/review.csv 'not_a_page,link.html'
expect_text odd/review.csv 'not_a_page,pipe.html'

# A link doesn't get the results into the site either.
ln -s site alias
expect_exit 2 "$PROGRAM" site alias/out
test ! -e site/out
