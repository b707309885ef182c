#!/bin/sh
# Runs a short session with the built program, $PROGRAM, in an empty folder.
set -eu

expect_output() {
  expected=$1
  shift
  actual=$("$PROGRAM" "$@")
  [ "$actual" = "$expected" ] || { echo "$*: expected '$expected', but got '$actual'"; exit 1; }
}

expect_output '' new cave
expect_output '' fill cave 0,0 100,10
expect_output '' carve cave 40,10 50,3 60,10
expect_output solid point cave 50,2
expect_output empty point cave 50,5
expect_output 'hit 45,13/2' ray cave 45,50 45,49
expect_output miss ray cave 45,50 45,51
