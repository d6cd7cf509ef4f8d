#!/bin/sh
# Tests the output and exit codes of the built program, $PROGRAM. It runs in an empty folder.
set -eu

# Runs a command, saves what it prints in the files out and err, and checks its exit code.
expect_exit() {
  expected_code=$1
  shift
  code=0
  "$@" > out 2> err || code=$?
  if [ "$code" != "$expected_code" ]; then
    echo "$*: expected exit code $expected_code, but got $code: $(cat err)"
    exit 1
  fi
}

expect_text() {
  grep -qF -- "$2" "$1" || { echo "expected '$2' in $1, but got: $(cat "$1")"; exit 1; }
}

mkdir -p site/archive site/v2 elsewhere
echo '<a href="archive/">Archive</a> <a href="latest/guide.html">Guide</a>' > site/index.html
echo '<a href="../caf%C3%A9.html">Café</a>' > site/archive/index.html
touch site/café.html site/v2/guide.html elsewhere/secret.html
printf 'User-agent: *\nDisallow: /archive/\nDisallow: /v2/\n' > robots.txt

# A link inside the copy is followed. The others, and a pipe, mustn't hang the run or leak a file.
ln -s v2 site/latest
ln -s . site/circle
ln -s nothing site/broken.html
ln -s ../elsewhere site/outside
mkfifo site/pipe.html

expect_exit 0 "$PROGRAM" site / --rules robots.txt --crawler Googlebot
expect_text out '5 pages for Googlebot: 2 reachable, 1 stranded, 2 blocked'
expect_text out '1. /archive/index.html brings back 1 page'
expect_text out '     /café.html'
for link in broken.html circle outside; do expect_text out "     /$link"; done

# A link may also climb out of its own folder, so long as it stays in the copy.
mkdir site/docs
ln -s ../v2 site/docs/stable
ln -s ../../elsewhere site/docs/outside
echo '<a href="docs/stable/guide.html">Guide</a>' >> site/index.html
expect_exit 0 "$PROGRAM" site / --rules robots.txt --crawler Googlebot
expect_text out '6 pages for Googlebot: 3 reachable, 1 stranded, 2 blocked'
expect_text out '     /docs/outside'

expect_exit 2 "$PROGRAM" site / --rules missing --crawler Googlebot
expect_text err 'no such file or folder'

expect_exit 0 "$PROGRAM" --help
expect_text out usage
