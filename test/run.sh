#!/bin/sh
# Runs the built program, $PROGRAM, in an empty folder.
set -eu

expect_text() {
  grep -qF -- "$2" "$1" || { echo "expected '$2' in $1, but got: $(cat "$1")"; exit 1; }
}

cat > orders.csv <<'END'
symbol,id,side,shares,limit,time
ACME,B1,buy,500,10.05,09:01
ACME,B2,buy,200,10.01,09:02
ACME,S1,sell,500,10.00,09:03
END

"$PROGRAM" orders.csv ACME --reference 10 --no-edit > out
expect_text out 'ACME opens at 10.02'

# The editor is a real program here. It deletes B2 the first time, and B1 the second.
cat > editor <<'END'
#!/bin/sh
if grep -q '^B2 ' "$1"; then id=B2; else id=B1; fi
grep -v "^$id " "$1" > edited && cat edited > "$1"
END
chmod +x editor
mkdir drafts
cp orders.csv before.csv

printf 'e\nq\n' | TMPDIR="$PWD/drafts" VISUAL=./editor "$PROGRAM" orders.csv ACME -r 10 > out 2> err
expect_text out 'ACME opens at 10.00'
expect_text out 'ACME has no opening price'
cmp before.csv orders.csv
rmdir drafts  # This fails if a temporary file was left behind.

code=0
VISUAL=./missing "$PROGRAM" orders.csv ACME -r 10 < /dev/null > out 2> err || code=$?
[ "$code" = 1 ]
expect_text err 'nothing was recomputed'

# An editor that's killed after saving gives no results, and what it saved is kept.
cat > killed <<'END'
#!/bin/sh
echo 'half an edit' > "$1"
kill -KILL $$
END
chmod +x killed
code=0
TMPDIR="$PWD" VISUAL='exec ./killed' "$PROGRAM" orders.csv ACME -r 10 < /dev/null > out 2> err || code=$?
[ "$code" = 1 ]
expect_text err 'the editor was stopped by signal 9, so nothing was recomputed'
expect_text "$(sed -n 's/^pivotal: what you saved is in //p' err)" 'half an edit'

# An answer that can't be read isn't taken for a wish to quit.
code=0
VISUAL=true "$PROGRAM" orders.csv ACME -r 10 < . > out 2> err || code=$?
[ "$code" = 3 ]
cmp before.csv orders.csv

if [ -w /dev/full ]; then
  code=0
  "$PROGRAM" orders.csv ACME -r 10 --no-edit > /dev/full 2> err || code=$?
  [ "$code" = 3 ]
fi

# This reader goes away while the editor is open, as tee does at a Ctrl-C. The table is kept.
mkfifo reports opened gone
cat > patient <<'END'
#!/bin/sh
echo > opened
cat gone
printf '# mine\r\nB1 buy 5 10 09:00' | tee table > "$1"
END
chmod +x patient
mkdir kept
timeout 60 sh -c '{ cat opened > /dev/null; } < reports; : > gone' &
code=0
TMPDIR="$PWD/kept" VISUAL=./patient timeout 60 "$PROGRAM" orders.csv ACME -r 10 < /dev/null > reports 2> err || code=$?
wait
[ "$code" = 141 ]
expect_text err 'pivotal: what you saved is in '
cmp table "$(sed -n 's/^pivotal: what you saved is in //p' err)"

# A save leaves nothing but the book in its folder, and the book opens as the last scenario did.
mkdir books
VISUAL=./editor "$PROGRAM" orders.csv ACME -r 10 < /dev/null > plain 2> err
VISUAL=./editor "$PROGRAM" orders.csv ACME -r 10 --save books/acme.csv < /dev/null > out 2> err
cmp plain out
[ "$(ls -A books)" = acme.csv ]
"$PROGRAM" books/acme.csv ACME -r 10 --no-edit > out
expect_text out 'ACME opens at 10.00'

# Neither the file of orders nor standard output can be saved to.
ln orders.csv hard.csv
ln -s orders.csv soft.csv
for path in "$PWD/orders.csv" hard.csv soft.csv /dev/stdout; do
  {
    code=0
    "$PROGRAM" orders.csv ACME -r 10 --no-edit --save "$path" 2> err || code=$?
    echo "$code"
  } | cat > out
  [ "$(cat out)" = 2 ]
  expect_text err "can't save the book to $path: "
done
cmp before.csv orders.csv

# This editor removes the book's folder the first time, and makes a new one the second.
cat > toggler <<'END'
#!/bin/sh
if [ -d books ]; then rm -r books; else mkdir books; fi
END
chmod +x toggler
printf 'e\nq\n' | VISUAL=./toggler "$PROGRAM" orders.csv ACME -r 10 --save books/acme.csv > out 2> err
expect_text err "can't save the book to books/acme.csv: no such file or folder"
expect_text books/acme.csv 'ACME,B2,buy,200,10.01,09:02:00'

code=0
VISUAL=./toggler "$PROGRAM" orders.csv ACME -r 10 --save books/acme.csv < /dev/null > out 2> err || code=$?
[ "$code" = 3 ]
expect_text out '== Scenario 1 =='
