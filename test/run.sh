#!/bin/sh
# Tests the output and exit codes of the built program, $PROGRAM. It runs in an empty folder.
set -eu

# Runs a command, saves what it prints in the files out and err, and checks its exit code.
expect_exit() {
  expected_code=$1
  shift
  code=0
  "$@" > out 2> err || code=$?
  if [ "$code" != "$expected_code" ]; then
    echo "$*: expected exit code $expected_code, but got $code: $(cat err)"
    exit 1
  fi
}

expect_text() {
  grep -qF -- "$2" "$1" || { echo "expected '$2' in $1, but got: $(cat "$1")"; exit 1; }
}

# The first message's check character is STX.
printf '/ISK5\r\n\002C.1(0M)\r\n!\r\n\003\002/LGZ4\r\n\0021.8.0(007.50*kWh)\r\n!\r\n\003\170' > in
cat > expected <<'END'
in: message 1 at byte 0 from /ISK5
ADDRESS  VALUE  UNIT
C.1      0M

in: message 2 at byte 22 from /LGZ4
ADDRESS  VALUE   UNIT
1.8.0    007.50  kWh

END
expect_exit 0 "$PROGRAM" in
diff expected out

cat > expected <<'END'
capture,message,meter,1.8.0,1.8.0 unit
in,1,/ISK5,,
in,2,/LGZ4,007.50,kWh
END
expect_exit 1 "$PROGRAM" --pick 1.8.0 in
diff expected out
expect_text err 'in: message 1 at byte 0 from /ISK5: missing: 1.8.0'

tr 7 8 < in > damaged
expect_exit 1 "$PROGRAM" < damaged
expect_text err 'message 2 at byte 22 from /LGZ4: refused: the check character is'
if grep -qF kWh out; then echo "a damaged message gave a reading"; exit 1; fi

if [ -w /dev/full ]; then
  expect_exit 3 sh -c '"$PROGRAM" in > /dev/full'
  expect_text err 'the output is incomplete'

  # There's only the header to lose.
  expect_exit 3 sh -c '"$PROGRAM" --csv missing > /dev/full'
  expect_text err 'the output is incomplete'
fi

expect_exit 2 "$PROGRAM" missing
expect_text err 'no such file or folder'

expect_exit 0 "$PROGRAM" --help
expect_text out usage
