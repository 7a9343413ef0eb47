#!/bin/sh
# Tests the output and exit codes of the built program, $PROGRAM. It runs in an empty folder.
set -eu

# Runs a command, saves what it prints in the files out and err, and checks its exit code.
expect_exit() {
  expected_code=$1
  shift
  code=0
  "$@" > out 2> err || code=$?
  if [ "$code" != "$expected_code" ]; then
    echo "$*: expected exit code $expected_code, but got $code: $(cat err)"
    exit 1
  fi
}

expect_text() {
  grep -qF -- "$2" "$1" || { echo "expected '$2' in $1, but got: $(cat "$1")"; exit 1; }
}

echo '[Deal "N:AKQ.JT9.876.5432 JT9.876.5432.AKQ 876.5432.AKQ.JT9 5432.AKQ.JT9.876"]' > new.pbn
expect_exit 0 "$PROGRAM" new.pbn
expect_text out 'No repeats.'

cp new.pbn old.pbn
expect_exit 1 "$PROGRAM" new.pbn --archive old.pbn
expect_text out 'new.pbn board 1 repeats old.pbn board 1'

expect_exit 2 "$PROGRAM" new.pbn --archive missing
expect_text err 'no such file or folder'

# Deals behind a link in a folder are never left out in silence.
mkdir past elsewhere
echo '[Deal "N:AKQJT98765432... .AKQJT98765432.. ..AKQJT98765432. ...AKQJT98765432"]' > past/a.pbn
cp new.pbn elsewhere/b.pbn
ln -s ../elsewhere past/more
expect_exit 2 "$PROGRAM" new.pbn --archive past
expect_text err "past/more: this link wasn't followed"
expect_exit 1 "$PROGRAM" new.pbn --archive past/more

cat old.pbn | expect_exit 1 "$PROGRAM" new.pbn --archive /dev/stdin
cat new.pbn | expect_exit 1 "$PROGRAM" /dev/stdin --archive old.pbn
cat new.pbn past/a.pbn | expect_exit 0 "$PROGRAM" /dev/stdin --archive old.pbn --boards 2
expect_text out 'Skipped 1 planned board not chosen by --boards.'

# A pipe can't be read again, so the check mustn't start again when a planned file changes. This
# writer only gets past opening the pipe once the plan has been read.
mkdir piped
mkfifo piped/a.pbn
cp new.pbn changing.pbn
timeout 20 sh -c 'exec > piped/a.pbn; cp past/a.pbn changing.pbn; cat old.pbn' &
expect_exit 1 timeout 20 "$PROGRAM" changing.pbn --archive piped/a.pbn
expect_text out 'changing.pbn board 1 repeats piped/a.pbn board 1'
wait

# A pipe that's only found in a folder isn't read, and isn't left out in silence.
expect_exit 2 timeout 20 "$PROGRAM" new.pbn --archive piped
expect_text err "piped/a.pbn: it's a pipe"

# A pipe is read once, whether it's named twice or also found in a folder.
cat old.pbn | expect_exit 1 "$PROGRAM" new.pbn -a /dev/stdin -a /dev/stdin
expect_text out '1 archived board.'
timeout 20 sh -c 'cat old.pbn > piped/a.pbn' &
expect_exit 1 timeout 20 "$PROGRAM" new.pbn -a piped -a ./piped/a.pbn -a piped/a.pbn
expect_text out 'new.pbn board 1 repeats piped/a.pbn board 1'
expect_text out '1 archived board.'
wait

# Two pipes aren't taken for one, though neither has a real path.
cat past/a.pbn | { cat old.pbn | expect_exit 1 "$PROGRAM" new.pbn -a /dev/fd/3 -a /dev/stdin; } 3<&0
expect_text out '2 archived boards.'

# A pipe can be a twin, though it can only be read once.
mkdir twins
mkfifo twins/a.pbn
echo 'md|3S876H5432DAKQCJT9,S5432HAKQDJT9C876,SAKQHJT9D876C5432,|' > twins/a.lin
timeout 20 sh -c 'cat old.pbn > twins/a.pbn' &
expect_exit 1 timeout 20 "$PROGRAM" twins/a.lin twins/a.pbn -a old.pbn
expect_text out 'twins/a.pbn board 1 repeats old.pbn board 1'
expect_text out 'Left out 1 file'
wait

# Twins are found through a link to their folder, but not by a stray byte that's only shown alike.
rm twins/a.pbn
cp old.pbn twins/a.pbn
ln -s twins shelf
expect_exit 0 "$PROGRAM" shelf/a.lin "$PWD/twins/a.pbn"
cp old.pbn "twins/$(printf '\200').pbn"
cp twins/a.lin "twins/$(printf '\200').lin"
cp twins/a.lin "twins/$(printf '\201').lin"
expect_exit 1 "$PROGRAM" new.pbn -a "twins/$(printf '\200').lin" -a shelf
expect_text out '3 archived boards.'
expect_text out 'Left out 2 files'

# A folder is the same through a link, or in full.
expect_exit 1 "$PROGRAM" new.pbn -a past/more -a "$PWD/elsewhere" -a past/more/../elsewhere/b.pbn
expect_text out 'repeats past/more/b.pbn board 1'
expect_text out '1 archived board.'

expect_exit 0 "$PROGRAM" --help
expect_text out usage
expect_text out '--boards FROM-TO'

# A name that isn't UTF-8 is read too, and its stray byte sorts after other letters.
mkdir names
cp new.pbn "names/$(printf '\200').pbn"
cp new.pbn names/é.pbn
expect_exit 1 "$PROGRAM" names
expect_text out 'repeats names/é.pbn board 1'
cp new.pbn "names/$(printf '\201').pbn"
expect_exit 1 "$PROGRAM" new.pbn -a "names/$(printf '\200').pbn" -a names
expect_text out '3 archived boards.'
