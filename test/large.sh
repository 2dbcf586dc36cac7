#!/bin/sh
# Runs the built program, $PROGRAM, on a large mailbox and a long table. It starts in an empty folder.
set -eu

# The limit falls evenly, from 200 mg/L at no pressure to 0 at 2,000 psig.
awk 'BEGIN {
  print "pressure (psig),silica limit (mg/L)"
  for (p = 2000; p >= 0; p -= 2) printf "%d,%.1f\n", p, 200 - p / 10
}' > limits.csv

# Each of 50,000 samples is mailed alone, and then again in one CSV file. Every tenth is a millionth
# over its limit, and the rest are exactly at it.
awk 'function pressure(n) { return n % 2001 }
function silica(n) { return sprintf("%.1f%s", 200 - pressure(n) / 10, n % 10 ? "" : "00001") }
BEGIN {
  from = "From lab@lab.example Mon Jan  4 09:00:00 2027"
  for (n = 0; n < 50000; n++)
    printf "%s\nSubject: Results\n\nSample ID: S%d\nPressure: %d psig\nSilica: %s mg/L\n\n",
      from, n, pressure(n), silica(n)
  printf "%s\nContent-Type: text/csv\n\nSample,Pressure (psig),Silica (mg/L)\n", from
  for (n = 0; n < 50000; n++) printf "S%d,%d,%s\n", n, pressure(n), silica(n)
}' > inbox.mbox

code=0
"$PROGRAM" inbox.mbox limits.csv > out || code=$?
test "$code" = 1
test "$(head -n 1 out)" = "Found 100,000 reports in 50,001 messages: 50,000 kept, 5,000 at risk."
test "$(grep -c '^#50001 ' out)" = 50000

# If only the CSV file is recent, all that's shown is a copy of something older.
awk '/^Content-Type/ { print "Date: 5 Jan 2027 00:00 +0000" } { print }' inbox.mbox > resent.mbox
"$PROGRAM" resent.mbox limits.csv --since 2027-01-05 > recent
test "$(sed -n 1p recent)" = "Found 50,000 reports in 1 message: 0 kept, 0 at risk."
test "$(sed -n 2p recent)" = "Not shown: 50,000 messages sent before 2027-01-05."
test "$(grep -c '^#' recent)" = 50000
test "$(grep -c '^#50001 ' recent)" = 50000

# A pipe gives the same answer as a file.
cat inbox.mbox | "$PROGRAM" - limits.csv | cmp - out

# If the list can't be written, that's an error and not a verdict.
if test -w /dev/full; then
  code=0
  "$PROGRAM" inbox.mbox limits.csv > /dev/full 2> error || code=$?
  test "$code" = 2
  grep -q 'the output is incomplete' error
fi

# A lab's own export has all of 50,000 samples' pressures, and then their other rows in reverse. Each
# silica level is a bound at its limit, or for every tenth, a millionth above it.
awk 'BEGIN {
  print "label,means\nClient ID,sample\nSteam drum,pressure\n\"Si, reactive\",silica\nFinal,result"
  for (n = 0; n < 100; n++) printf "Si method %d,silica\n", n
}' > labels.csv

awk 'function pressure(n) { return n % 2000 }
function silica(n) { return sprintf("%.1f%s", 200 - pressure(n) / 10, n % 10 ? "" : "00001") }
BEGIN {
  print "From lab@lab.example Mon Jan  4 09:00:00 2027\nContent-Type: text/csv\n"
  print "CLIENT_ID,Analyte,Final,Units"
  for (n = 0; n < 50000; n++) printf "S%d,Steam drum,%d,psig\n", n, pressure(n)
  for (n = 49999; n >= 0; n--)
    printf "S%d,pH,9.4,\nS%d,\"Si, reactive\",%s%s,mg/L\n", n, n, n % 4 == 1 ? ">" : "<", silica(n)
}' > export.mbox

code=0
"$PROGRAM" export.mbox limits.csv --labels labels.csv > out || code=$?
test "$code" = 1
test "$(head -n 1 out)" = "Found 50,000 reports in 1 message: 50,000 kept, 12,500 at risk."
test "$(grep -c '^#1 .* <' out)" = 5000

# A table has 50,000 rows with a unit cell, of which a quarter disagree with the heading. A text has
# 50,000 reports, of which half have a second id line, and then one with 50,000 id lines.
awk 'BEGIN {
  from = "From lab@lab.example Mon Jan  4 09:00:00 2027"
  printf "%s\nContent-Type: text/csv\n\nSample,Pressure (psig),Silica (mg/L),Units\n", from
  for (n = 0; n < 50000; n++) printf "S%d,600,5,%s\n", n, n % 4 ? "mg/dm3" : "ppb"
  printf "\n%s\nSubject: Results\n\n", from
  for (n = 0; n < 50000; n++)
    printf "Sample ID: T%d\n%sPressure: 600 psig\nSilica: 5 mg/L\n", n, n % 2 ? "" : "Sample: water\n"
  for (n = 0; n < 50000; n++) printf "Sample%s: U%d\n", n % 2 ? " ID" : "", n
}' > doubtful.mbox

code=0
"$PROGRAM" doubtful.mbox limits.csv > out || code=$?
test "$code" = 3
test "$(head -n 1 out)" = "Found 62,500 reports in 2 messages: 62,500 kept, 0 at risk."
test "$(grep -c 'the unit that its label names$' out)" = 12500
test "$(grep -c 'the sample id is given more than once$' out)" = 25001
