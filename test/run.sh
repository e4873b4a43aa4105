#!/bin/sh
# Tests the output and exit codes of the built program, $PROGRAM. It runs in an empty folder.
set -eu

# Runs a command, saves what it prints in the files out and err, and checks its exit code.
expect_exit() {
  expected_code=$1
  shift
  code=0
  "$@" > out 2> err || code=$?
  if [ "$code" != "$expected_code" ]; then
    echo "$*: expected exit code $expected_code, but got $code: $(cat err)"
    exit 1
  fi
}

expect_text() {
  grep -qF -- "$2" "$1" || { echo "expected '$2' in $1, but got: $(cat "$1")"; exit 1; }
}

# Prints a record of 35.5 metres with this structure type and these five ratings.
record() {
  printf '%-202s%-20s%-36s%-174s\n' 0140000000000123451 "$1" 000355 "$2"
}

record 19 NNN87 > in
expect_exit 0 "$PROGRAM" in
expect_text out '1,014,000000000012345,1,'
expect_text out ',35.5,'

record 02 76587 >> in
expect_exit 1 "$PROGRAM" < in
expect_text err 'line 2, structure "000000000012345": culvert_rating (item 62, column 263) is "7"'

# A CSV or a report that couldn't be written mustn't pass for a finished run.
if [ -w /dev/full ]; then
  expect_exit 2 sh -c '"$PROGRAM" in > /dev/full'
  expect_exit 2 sh -c '"$PROGRAM" in 2> /dev/full'
fi

# A line far longer than any buffer is one malformed line, and the record after it converts.
{ head -c 20000000 /dev/zero; echo; record 19 NNN87; } > long
expect_exit 1 "$PROGRAM" long
expect_text err 'line 1: malformed, not converted: it has 20,000,000 columns'
expect_text out '2,014,000000000012345,1,'

# Byte-order marks are dropped however many there are, even where a read ends inside one.
marks() { yes "$(printf '\357\273\277')" | head -n 1000000 | tr -d '\n'; }
{ marks; record 19 NNN87; marks; record 19 NNN87; marks; } > marked
expect_exit 0 "$PROGRAM" marked
expect_text err '2 lines read: 2 converted (0 suspect), 0 malformed'

expect_exit 2 "$PROGRAM" --record-length 0 in
expect_exit 2 "$PROGRAM" missing
expect_text err 'no such file or folder'

expect_exit 0 "$PROGRAM" --help
expect_text out usage
