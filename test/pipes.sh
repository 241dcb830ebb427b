#!/bin/sh
# Tries the built program, $PROGRAM, on drafts that arrive through a pipe. It runs in an empty folder.
set -eu

invoice() {
  printf '{"type":"invoice","office":"TLN","id":"%s","client":"Mari",' "$1"
  printf '"service_date":"2027-01-05","items":[{"description":"Deed","price":100}]}\n'
}

wait_for_text() {
  for _ in $(seq 300); do
    if grep -qF -- "$1" out; then return; fi
    sleep 0.1
  done
  echo "expected '$1', but got: $(cat out)"
  exit 1
}

# Each draft is issued while the pipe is still open, whether that's standard input or a named file.
check_pipe() {
  exec 3> pipe
  invoice "$1" >&3
  wait_for_text "issued TLN-2027-0000$2, invoice $1"
  exec 3>&-
  wait $!
}

mkfifo pipe
"$PROGRAM" issue books --today 2027-01-08 > out < pipe &
check_pipe a 1
"$PROGRAM" issue books pipe --today 2027-01-08 > out &
check_pipe b 2
