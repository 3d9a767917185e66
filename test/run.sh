#!/bin/sh
# Tests the output and exit codes of the built program, $PROGRAM. It runs in an empty folder.
set -eu

# Runs a command, saves what it prints in the files out and err, and checks its exit code.
expect_exit() {
  expected_code=$1
  shift
  code=0
  "$@" > out 2> err || code=$?
  if [ "$code" != "$expected_code" ]; then
    echo "$*: expected exit code $expected_code, but got $code: $(cat err)"
    exit 1
  fi
}

expect_text() {
  grep -qF -- "$2" "$1" || { echo "expected '$2' in $1, but got: $(cat "$1")"; exit 1; }
}

expect_exit 0 "$PROGRAM" --help
expect_text out usage
expect_text out 'rename SITE NEW'

expect_exit 0 "$PROGRAM" store init
expect_exit 0 "$PROGRAM" store create shop
expect_exit 1 "$PROGRAM" store drop blog
expect_text err 'no such site'
for name in '' 'two words'; do
  expect_exit 2 "$PROGRAM" store rename shop "$name"
  expect_exit 2 "$PROGRAM" store rename "$name" blog
done

# Whatever a customer can upload comes back the same.
deep=$(printf 'd/%.0s' $(seq 200))
mkdir -p upload/empty-folder upload/.git "upload/$deep"
: > upload/empty-file
head -c 3000000 /dev/urandom > "upload/${deep}video"
for name in 'two words' 'back\slash' 'C:' 'dot.' -dash .git/config \
  "$(printf 'line\nbreak')" "$(printf 'latin\351')"; do
  echo "$name" > "upload/$name"
done
expect_exit 0 "$PROGRAM" store seal shop upload
expect_exit 0 "$PROGRAM" store export shop exported
diff -r upload exported
expect_exit 0 "$PROGRAM" store cat shop "${deep}video"
cmp out "upload/${deep}video"
expect_exit 0 "$PROGRAM" store cat shop "$(printf 'latin\351')"
expect_exit 0 "$PROGRAM" store ls shop
[ "$(wc -l < out)" -eq 11 ]

# A link could lead to another customer's files, and a pipe could block the store forever.
mkdir linked piped
ln -s ../store/catalog linked/catalog
mkfifo piped/pipe
for folder in linked piped; do
  expect_exit 1 "$PROGRAM" store seal shop $folder
  expect_text err 'not a regular file'
done

# Other writers wait for a seal, so one that's too deep has to be refused at once.
mkdir abyss
(cd abyss && mkdir -p "$(printf 'd/%.0s' $(seq 3000))")
expect_exit 1 timeout 1 "$PROGRAM" store seal shop abyss
expect_text err 'too deep'
rm -r abyss

# Output that's lost is a file that can't be written.
lose_output() { "$PROGRAM" store "$@" > /dev/full; }
for command in 'ls shop' 'cat shop /-dash' sites 'layers shop' check squash share gc maintain \
  'seal shop --delete empty-file'; do
  expect_exit 3 lose_output $command
  expect_text err 'the disk is full'
done

# The change is made all the same.
expect_exit 1 "$PROGRAM" store cat shop empty-file
