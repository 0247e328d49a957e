#!/bin/sh
# Tries the built program, $PROGRAM, on real files. It runs in an empty folder.
set -eu

# Runs a command, saves what it prints in the files out and err, and checks its exit code.
expect_exit() {
  expected_code=$1
  shift
  code=0
  "$@" > out 2> err || code=$?
  if [ "$code" != "$expected_code" ]; then
    echo "$*: expected exit code $expected_code, but got $code: $(cat err)"
    exit 1
  fi
}

printf '[Fichier]\nsave\nexport\n' > menus
printf 'save = &Enregistrer sous\r\nexport = &Exporter\r\n' > labels
printf 'save = Enregistrer &sous\r\nexport = &Exporter\r\n' > expected

# A save goes through a link, and keeps the file's permissions. The list is only read.
ln -s labels link
chmod 640 labels
chmod 444 menus
expect_exit 1 "$PROGRAM" --check --menus menus link
expect_exit 0 "$PROGRAM" --menus menus link
cmp expected labels
test -L link
ls -l labels | grep -q '^-rw-r-----'
expect_exit 0 "$PROGRAM" --check --menus menus link

# A file with no changes isn't written, so it's still the same file.
ln labels same
expect_exit 0 "$PROGRAM" --menus menus labels
test labels -ef same
rm same

# A report that can't be printed isn't taken for success.
if [ -w /dev/full ]; then
  expect_exit 3 sh -c '"$0" --menus menus labels > /dev/full' "$PROGRAM"
  grep -q 'the report is incomplete' err
fi

expect_exit 2 "$PROGRAM" --menus menus missing
grep -q 'no such file or folder' err

expect_exit 0 "$PROGRAM" --help
grep -q usage out
grep -q -e '--avoid LETTERS' out
