#!/bin/sh
# Tests the output and exit codes of the built program, $PROGRAM.
set -eu
. "$(dirname "$0")/helpers.sh"

echo '1. A pin comprising a head.' > in
expect_exit 0 "$PROGRAM" in
expect_text out '1 claim, 0 findings'

echo '1. A pin comprising the head.' > in
expect_exit 1 "$PROGRAM" < in
expect_text out '<stdin>:1:21: claim 1: missing:'

if [ -w /dev/full ]; then
  expect_exit 3 sh -c '"$PROGRAM" in > /dev/full'
  expect_text err 'the output is incomplete'
fi

expect_exit 2 "$PROGRAM" missing
expect_text err 'no such file or folder'

expect_exit 0 "$PROGRAM" --help
expect_text out usage
