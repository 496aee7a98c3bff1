#!/bin/sh
# Runs large and awkward captures through the built program, $PROGRAM. A search that went back over
# earlier bytes for each message would run into the time limit.
set -eu

# Prints a printf format 2^N times.
copies() {
  printf "$1" > piece
  for _ in $(seq "$2"); do cat piece piece > doubled; mv doubled piece; done
  cat piece
}

# Decodes the file `in`, and checks the exit code and the numbers of readings and of problems. A
# third argument is an option for the program.
expect_result() {
  code=0
  timeout 60 "$PROGRAM" ${3:+"$3"} in > out 2> err || code=$?
  result="$code $(grep -c kWh out || true) $(grep -c '' err || true)"
  [ "$result" = "$2" ] || { echo "$1: expected '$2', but got '$result'"; exit 1; }
}

copies '/LGZ4\r\n\0021.8.0(007.50*kWh)\r\n!\r\n\003\170' 18 > in
expect_result "many readouts" "0 262144 0"
expect_result "many readouts as CSV" "0 262144 0" --csv
expect_result "many readouts that lack a name" "1 262144 262144" --pick=1.8.0,2.8.0

{ printf '/LGZ4\r\n\002!\r\n\003%%'; copies '\025\0021.8.0(007.50*kWh)\r\n!\r\n\003\170' 18; } > in
expect_result "many repeats of one block" "0 262144 0"
expect_result "many repeats of one block as CSV" "0 262144 0" --csv
expect_result "many repeats that lack a name" "1 262144 262146" --pick=1.8.0,2.8.0

# A refused block is searched for another meter's line, once, before its repeat is shown.
{
  printf '/LGZ4\r\n\002'; copies '\n' 20; copies '/kWh)' 20; printf '\n\003x'
  copies '\000' 20; copies '\025\0021.8.0(007.50*kWh)\r\n!\r\n\003\170' 17
} > in
expect_result "many repeats of a long damaged block" "1 131072 1"

{
  printf '/LGZ4\r\n\002'; copies '/LGZ4 \r\n' 18; copies '/?1' 18; copies '/KVARH' 20
  printf ')\003x\025\0021.8.0(007.50*kWh)\r\n!\r\n\003\170'
} > in
expect_result "a repeat of a block with many slashes" "1 1 1"

# An even number of equal lines leaves the check character as that of the end line alone.
{ printf '/LGZ4\r\n\002'; copies '1.8.0(007.50*kWh)\r\n' 18; printf '!\r\n\003%%'; } > in
expect_result "one long readout" "0 262144 0"
expect_result "one long readout as CSV" "0 262144 0" --csv
expect_result "many duplicates of one register" "0 1 0" --pick=1.8.0

{ printf a; copies '(1*kWh)' 18; } > register
{ printf '/LGZ4\r\n\002'; cat register register; printf '!\r\n\003%%'; } > in
expect_result "long registers as CSV" "0 524288 0" --csv
expect_result "the last part of a long register with a duplicate" "0 1 0" --pick=a/262144

copies '\002' 17 > in
expect_result "nothing but STX" "1 0 131072"

{ copies '/kWh' 20; printf ')\r\n\002'; } > in
expect_result "a long line of false identifications" "1 0 2"

# Each check character is a slash, so each makes the decoder look ahead to the next message.
copies '/ABC5\r\n\002C.1(0`)\r\n!\r\n\003/' 17 > in
expect_result "many slashes as check characters" "0 0 0"

copies '/ABC5\r\n\002C.1(0`)\r\n!\r\n\003' 17 > in
expect_result "many lost check characters" "1 0 131072"

{ printf '\002C.3('; copies '/kWh' 20; printf '\r\n\002!\r\n\003%%'; } > in
expect_result "a long unit that was cut off" "1 0 2"

# Each block is refused for having no closing !, and the rest of it is stray.
copies '/ABC5\r\n\002a(1)\003R(2)\003x' 17 > in
expect_result "many false ETXs" "1 0 262144"

{ printf '/LGZ4\r\n\002('; copies 7 20; printf ')'; copies '(1*kWh)' 18; printf '!\r\n\003$'; } > in
expect_result "one long value among many short ones" "0 262144 0"

{ printf 'C.3('; copies '/KVARH' 20; printf ')'; copies '/kWh)' 20; printf '\r\n\002'; } > in
expect_result "a long line of units, with and without their opening parentheses" "1 0 2"

copies '/LGZ4\r\n\177\0021.8.0(007.50*kWh)\r\n!\r\n\003\170' 17 > in
expect_result "many readouts with noise before STX" "1 131072 131072"

{ printf '/LGZ4\r\n'; copies '\006040\r\n' 20; printf '\002(1*kWh)!\003\154'; } > in
expect_result "many acknowledgements" "0 1 0"

{ printf '/LGZ4\r\n'; copies '\177' 22; copies '\002' 17; } > in
expect_result "a long burst of noise before many STXs" "1 0 131073"
