#!/bin/sh
# Runs the built program, $PROGRAM, on the examples and on large images. It starts in an empty folder.
set -eu
examples=$(dirname "$0")/../examples
reports=$(dirname "$0")/reports

"$PROGRAM" "$examples/washer" --out scheme > out
diff "$reports/washer.out" out
test "$(wc -c < scheme)" -eq 92

code=0
"$PROGRAM" "$examples/deadlock" --out unsafe > out 2> err || code=$?
test "$code" -eq 1
test ! -e unsafe
grep -q 'no safe order exists' err

"$PROGRAM" "$examples/washer" --cuts 3 | grep -q 'and 0 were unsafe'

"$PROGRAM" "$examples/washer" --fleet --out bundle > out
grep -qx 'Machines: 1,500 to update, 40 up to date, 0 with no safe order' out
test "$(wc -c < bundle)" -eq $((12 + 2 * 92))
tail -c +9 bundle | head -c 92 | cmp scheme -

# Two boards can't share an image file through either kind of link.
cp -R "$examples/washer" linked
for kind in -s -P; do
  (cd linked && ln -f "$kind" motor.bin heater.bin)
  code=0
  "$PROGRAM" linked --out unsafe > out 2> err || code=$?
  test "$code" -eq 2
  test ! -s out
  test ! -e unsafe
  grep -q 'motor and heater have the same image file' err
done

# A million lines, in a thousand combinations that each need all four images.
mkdir fleet
cp "$examples"/washer/*.bin "$examples/washer/update.txt" fleet
awk 'BEGIN { for (i = 0; i < 1000000; i++) print "999999999 1.4 5.0 1.0 0." i % 1000 }' > fleet/fleet.txt
"$PROGRAM" fleet --fleet --cuts 1 --out bundle > out
grep -qx 'Machines: 999,999,999,000,000 to update, 0 up to date, 0 with no safe order' out
test "$(wc -c < bundle)" -eq $((12 + 1000 * 92))

# The same, with each line of both files ended by a lone CR.
cp -R fleet returns
for file in update.txt fleet.txt; do
  tr '\n' '\r' < "fleet/$file" > "returns/$file"
done
"$PROGRAM" returns --fleet --cuts 1 --out same | diff out -
cmp bundle same

# With a last line. The heater already goes last, and the display can't in any of the thousand.
cp -R fleet last
echo 'last heater' >> last/update.txt
"$PROGRAM" last 2> err | diff "$reports/washer.out" -
test ! -s err
echo 'last display' | cat - "$examples/washer/update.txt" > last/update.txt
"$PROGRAM" last --fleet --cuts 1 --out unmoved 2> err | diff out -
cmp bundle unmoved
test "$(grep -c "warning: display doesn't switch last" err)" -eq 1000

# Four images of 16 MiB, which is more than such boards have.
mkdir large
cp "$examples/washer/update.txt" large
for board in motor display heater radio; do
  yes "$board" | head -c 16777216 > "large/$board.bin"
done
"$PROGRAM" large > out
grep -q 'Of 1,139,577 runs in all, .* and 0 were unsafe' out

# The largest slots change nothing, and an image that's larger still is refused without being read.
for board in motor display heater radio; do
  echo "slot $board 4294967296" >> large/update.txt
done
"$PROGRAM" large | diff out -

truncate -s 4294967296 large/heater.bin
code=0
"$PROGRAM" large > out 2> err || code=$?
test "$code" -eq 2
test ! -s out
grep -q "heater.bin needs 4294967552 bytes, but heater's slot has 4294967296" err
