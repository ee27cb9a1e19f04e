#!/bin/sh
# Tests the output and exit codes of the built program, $PROGRAM. It runs in an empty folder.
set -eu

# Runs a command, saves what it prints in the files out and err, and checks its exit code.
expect_exit() {
  expected_code=$1
  shift
  code=0
  "$@" > out 2> err || code=$?
  if [ "$code" != "$expected_code" ]; then
    echo "$*: expected exit code $expected_code, but got $code: $(cat err)"
    exit 1
  fi
}

expect_text() {
  grep -qF -- "$2" "$1" || { echo "expected '$2' in $1, but got: $(cat "$1")"; exit 1; }
}

printf 'From ann@club Tue Mar  4 09:00:00 1997\n\nbytes that are not text: \000\377\r\n\n' > first
printf 'From bob@club Wed Mar  5 09:00:00 1997\n\n> bytes that are not text: \000\377\r\n' > second
cat first second > mbox

expect_exit 0 "$PROGRAM" build mbox -o club
expect_text out '2 messages'
expect_exit 0 "$PROGRAM" show club 2
cmp second out

# A phrase is any bytes, whether or not they're UTF-8.
expect_exit 0 "$PROGRAM" search club "$(printf '\377\r')"
expect_text out '2 occurrences: 1 original and 1 repeat'
expect_exit 1 "$PROGRAM" search club absent

# Mail may come through a pipe, as from zcat.
cat mbox | expect_exit 0 "$PROGRAM" build - -o piped
cmp club piped

# A byte-order mark may come a byte at a time.
{ printf '\357\273\277'; cat mbox; } > marked_mbox
{ printf '\357'; sleep 0.1; tail -c +2 marked_mbox; } | expect_exit 0 "$PROGRAM" build - -o marked
expect_text out '2 messages'
expect_exit 0 "$PROGRAM" show marked
cmp marked_mbox out

# If the pipe's writer fails, there's no mail, and no file is made or changed.
files=$(ls -A)
for archive in piped new; do
  false | expect_exit 2 "$PROGRAM" build - /dev/null -o $archive
  expect_text err 'no mail'
  [ ! -s out ]
  [ "$(ls -A)" = "$files" ]
  cmp club piped
done

false | expect_exit 2 "$PROGRAM" add piped - /dev/null
expect_text err 'no mail'
expect_exit 2 "$PROGRAM" add new mbox
[ "$(ls -A)" = "$files" ]
cmp club piped

# An add goes through a link, and a private archive stays private.
expect_exit 0 "$PROGRAM" build first -o private
chmod 600 private
ln -s private link
cat second | expect_exit 0 "$PROGRAM" add link -
cmp club private
[ -L link ]
ls -l private | grep -q '^-rw-------'

# Adds take turns, and one that's still waiting for its mail holds up no other.
mkfifo waiting
expect_exit 2 "$PROGRAM" add waiting mbox  # Nor does it wait for a pipe that's named as the archive.
"$PROGRAM" add piped waiting > /dev/null &
{
  for i in 1 2 3 4 5 6 7 8; do
    echo "note $i" | "$PROGRAM" add piped - &
  done | cat > summaries
  echo 'the last note'
} > waiting
wait
[ "$(grep -c messages summaries)" = 8 ]
expect_exit 0 "$PROGRAM" search piped note --count
expect_text out '9 occurrences'
expect_exit 0 "$PROGRAM" show piped 11
expect_text out 'the last note'

# A build isn't undone by an add that starts with it.
for i in $(seq 100); do
  cp club raced
  "$PROGRAM" add raced second > /dev/null &
  expect_exit 0 "$PROGRAM" build first -o raced
  wait $!
  expect_exit 0 "$PROGRAM" show raced
  cmp -s first out || cmp mbox out
done

# Mail that gets to the archive's name during a build is kept. The pipe opens once that has begun.
mkfifo slow
{ cat mbox > late; cat mbox; } > slow &
expect_exit 2 "$PROGRAM" build slow -o late
expect_text err "late isn't an archive"
cmp mbox late

# Output that can't be written is an error like any other, for each command.
for command in 'add club mbox' 'build mbox -o club' 'search club bytes' 'search club bytes -c' \
  'search club bytes --loose' 'show club'; do
  expect_exit 2 sh -c "exec \"\$PROGRAM\" $command > /dev/full"
  expect_text err 'quotes: standard output: the disk is full'
done

# Archives that earlier releases wrote still read, so no format has changed by accident.
here=$(dirname "$0")
for archive in "$here"/club.format[1-4]; do
  expect_exit 0 "$PROGRAM" show "$archive"
  cmp "$here/../examples/club.mbox" out
  expect_exit 0 "$PROGRAM" search "$archive" 'tape drive'
  expect_text out '5 occurrences: 2 originals and 3 repeats'
  expect_exit 0 "$PROGRAM" search "$archive" '> Bad news: the tape'
  expect_text out '2 occurrences: 1 original and 1 repeat'
done

# Labels have changed since that was written, so its pages mustn't pass for today's of the same mail.
expect_exit 0 "$PROGRAM" build "$here/../examples/club.mbox" -o today
{ head -c 1036 today; tail -c +1037 "$here/club.format4"; } > mixed
expect_exit 2 "$PROGRAM" search mixed 'tape drive'
expect_text err damaged

# All but the first format answer a loose search.
for archive in "$here"/club.format[2-4]; do
  expect_exit 0 "$PROGRAM" search "$archive" 'backups bad NEWS' --loose
  expect_text out '[Backups Bad news]'
done

expect_exit 2 "$PROGRAM" search "$here/club.format1" 'tape drive' --loose
expect_text err 'build it again'

# Earlier releases could make an archive of no mail.
for archive in "$here/empty.format1" "$here/empty.format2" "$here/empty.format3"; do
  expect_exit 0 "$PROGRAM" show "$archive"
  [ ! -s out ]
  expect_exit 1 "$PROGRAM" search "$archive" 'tape drive'
  expect_text out '0 occurrences'
done

for archive in "$here/empty.format2" "$here/empty.format3"; do
  expect_exit 1 "$PROGRAM" search "$archive" 'tape drive' --loose
  expect_text out '0 occurrences'
done

# They took an mbox with a byte-order mark for one message, and missed a field just after a mark.
for archive in "$here/marked.format1" "$here/marked.format2" "$here/marked.format3"; do
  expect_exit 0 "$PROGRAM" search "$archive" 'tape drive'
  expect_text out 'message 1, byte 994 · 4 Mar 1997 · Ann · Backups'
  grep -qx 'message 2, byte 18' out
done

# An add keeps their numbers, and reads their labels afresh.
for archive in "$here/marked.format2" "$here/marked.format3"; do
  cat "$archive" > old
  expect_exit 0 "$PROGRAM" add old mbox
  expect_text out '4 messages'
  expect_exit 0 "$PROGRAM" search old 'tape drive'
  expect_text out 'message 1, byte 994 · 4 Mar 1997 · Ann · Backups'
  expect_text out 'message 2, byte 18 · '
done

# An archive of no mail can be added to, but not by no mail.
for archive in "$here/empty.format2" "$here/empty.format3"; do
  cat "$archive" > old
  expect_exit 2 "$PROGRAM" add old /dev/null
  cmp "$archive" old
  expect_exit 0 "$PROGRAM" add old mbox
  cmp club old
done

# Each kind is replaced by a build, and refused as mail.
for archive in "$here"/club.format[1-4]; do
  cat "$archive" > old
  expect_exit 2 "$PROGRAM" build old -o other
  expect_text err 'is an archive'
  expect_exit 0 "$PROGRAM" build mbox -o old
  cmp club old
done

expect_exit 2 "$PROGRAM" show missing
expect_text err 'no such file or folder'

expect_exit 0 "$PROGRAM" --help
expect_text out usage
