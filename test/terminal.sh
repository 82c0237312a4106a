#!/bin/sh
# Runs sessions through a real tee on a real terminal, and checks the order of what it shows.
set -eu

if ! script -qec true /dev/null < /dev/null > /dev/null 2>&1; then
  echo 'util-linux script is needed to make a terminal' > "$SKIP_FILE"
  exit 0
fi

cat > editor <<'END'
#!/bin/sh
echo 'THE EDITOR'
END
chmod +x editor
echo q > answers

for size in 10 100000; do
  awk -v size="$size" 'BEGIN {
    print "symbol,id,side,shares,limit,time"
    for (n = 0; n < size; n++) printf "A,O%d,%s,100,10.00,09:00\n", n, n % 2 ? "buy" : "sell"
  }' > orders.csv

  VISUAL=./editor timeout 60 script -qec \
    '"$PROGRAM" orders.csv A -r 10 < answers | tee reports.txt' /dev/null < /dev/null > screen
  VISUAL=true "$PROGRAM" orders.csv A -r 10 < answers 2> err | cmp reports.txt -

  # The editor comes after the whole original report, and the prompt after the scenario's.
  scenario=$(grep -n '^== Scenario 1 ==' reports.txt | cut -d : -f 1)
  {
    head -n "$((scenario - 2))" reports.txt
    echo 'THE EDITOR'
    tail -n "+$((scenario - 1))" reports.txt
    cat err
  } > expected
  tr -d '\r' < screen | cmp expected -
done
