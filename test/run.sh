#!/bin/sh
# Tests the output and exit codes of the built program, $PROGRAM. It runs in an empty folder.
set -eu

# Runs a command, saves what it prints in the files out and err, and checks its exit code.
expect_exit() {
  expected_code=$1
  shift
  code=0
  "$@" > out 2> err || code=$?
  if [ "$code" != "$expected_code" ]; then
    echo "$*: expected exit code $expected_code, but got $code: $(cat err)"
    exit 1
  fi
}

expect_text() {
  grep -qF -- "$2" "$1" || { echo "expected '$2' in $1, but got: $(cat "$1")"; exit 1; }
}

printf '\0first message\0\0\0w\0i\0d\0e\0' > app
expect_exit 0 "$PROGRAM" app
expect_text out 'first message'
expect_text out 'wide'

# A pipe has no size to go by, whether it's standard input or has a name.
cat app | "$PROGRAM" - | diff out -
cat app | "$PROGRAM" /dev/stdin | diff out -

# Such a pipe lies in no folder, but it may still be what --since names. So may a removed file.
echo 'forbid message' > list
expect_exit 1 sh -c 'cat app | "$PROGRAM" /dev/fd/0 --since list --rules list'
expect_exit 0 sh -c 'cat app | "$PROGRAM" app --since /dev/fd/0 --rules list'
cp app removed
expect_exit 2 sh -c '{ rm removed; "$PROGRAM" /dev/fd/3 --since /dev/fd/3 --rules list; } 3< removed'
expect_text err --since

if [ -w /dev/full ]; then
  expect_exit 3 sh -c '"$PROGRAM" app > /dev/full'
  expect_text err 'the report is incomplete'
  expect_exit 3 sh -c '"$PROGRAM" app --rules list > /dev/full'
fi

# Under a folder, links and pipes are skipped, and a name needn't be UTF-8.
mkdir -p dist/lib
odd_name=$(printf 'dist/lib/\377')
printf 'message' > "$odd_name"
ln -s ../app dist/link
ln -s .. dist/lib/loop
mkfifo dist/pipe
expect_exit 0 "$PROGRAM" dist
printf '%s\t0x00000000\t7\t36\twords\tnarrow\tmessage\n' "$odd_name" | cmp out -

expect_exit 2 "$PROGRAM" missing
expect_text err 'no such file or folder'

expect_exit 0 "$PROGRAM" --help
expect_text out usage
