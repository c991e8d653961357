#!/bin/sh
# Tests the output and exit codes of the built program, $PROGRAM. It runs in an empty folder.
set -eu

# Runs a command, saves what it prints in the files out and err, and checks its exit code.
expect_exit() {
  expected_code=$1
  shift
  code=0
  "$@" > out 2> err || code=$?
  if [ "$code" != "$expected_code" ]; then
    echo "$*: expected exit code $expected_code, but got $code: $(cat err)"
    exit 1
  fi
}

expect_text() {
  grep -qF -- "$2" "$1" || { echo "expected '$2' in $1, but got: $(cat "$1")"; exit 1; }
}

printf '%s\n' symbol,tick,collar_low,collar_high,previous_close ACME,0.01,9,11,10 > symbols
printf '%s\n' symbol,side,price,quantity ACME,buy,10.10,100 ACME,sell,9.90,100 > orders

# The reference, 10.005, is as near to 10.00 as to 10.01.
echo '{"ACME": {"intercept": 0.005, "close": 1, "pressure": 0}}' > model
expect_exit 0 "$PROGRAM" --symbols symbols --model model orders
printf '%s\n' symbol,status,price,volume,imbalance,rule ACME,opened,10.00,100,0,reference | diff - out

# No name gets an order file counted twice. A named pipe is refused before it's waited for.
ln orders hard_link
ln -s orders soft_link
mkfifo order_pipe
for names in 'orders hard_link' 'orders soft_link' 'orders /dev/stdin' 'order_pipe ./order_pipe'; do
  expect_exit 2 timeout 20 "$PROGRAM" --symbols symbols --model model $names < orders
  echo "uncross: ${names#* }: the order file is named twice" | diff - err
  diff /dev/null out
done

# Two pipes are two files.
cat orders | { cat orders | expect_exit 0 "$PROGRAM" --symbols symbols --model model /dev/stdin /dev/fd/3; } 3<&0
expect_text out ACME,opened,10.00,200,0,reference

echo '{}' > model
expect_exit 1 "$PROGRAM" --symbols symbols --model model orders
expect_text out ACME,undecided,,,,no_reference

echo '{"ACME":' > model
expect_exit 2 "$PROGRAM" --symbols symbols --model model orders
expect_text err 'uncross: model: JSONDecodeError'

expect_exit 2 "$PROGRAM" --symbols symbols --model missing orders
expect_text err 'no such file or folder'

latin1_name=$(printf 'mod\350le')
echo '{}' > "$latin1_name"
expect_exit 2 "$PROGRAM" --symbols symbols --model "$latin1_name" orders
expect_text err "the model file's name must be plain UTF-8"

# The model has to be a regular file, though it may be redirected from one.
echo '{"ACME": {"intercept": 0.03, "close": 1, "pressure": 0}}' > model
expect_exit 0 "$PROGRAM" --symbols symbols --model /dev/stdin orders < model
expect_text out ACME,opened,10.03,100,0,reference

mkfifo pipe
timeout 20 sh -c 'echo {} > pipe' > /dev/null 2>&1 &
writer=$!
expect_exit 2 timeout 20 "$PROGRAM" --symbols symbols --model pipe orders
expect_text err 'uncross: pipe: the model must be a regular file'
kill "$writer"

echo '{}' | expect_exit 2 "$PROGRAM" --symbols symbols --model /dev/stdin orders
expect_text err 'uncross: /dev/stdin: the model must be a regular file'

expect_exit 0 "$PROGRAM" --help
expect_text out usage
