#!/bin/sh
# Runs a book of 200,000 orders, each with its own limit, through an edit. Pricing every removal
# from scratch would take far longer than the time allowed here.
set -eu

# Each side has one share at every price from 1 to 100,000. At 50,000 and at 50,001, 50,000 shares
# trade and one is left over, so the reference price picks 50,000.
awk 'BEGIN {
  print "symbol,id,side,shares,limit,time"
  for (n = 1; n <= 100000; n++) printf "X,b%d,buy,1,%d,09:00\nX,s%d,sell,1,%d,09:00\n", n, n, n, n
}' > orders.csv

cat > editor <<'END'
#!/bin/sh
grep -v '^s1 ' "$1" > edited && cat edited > "$1"
END
chmod +x editor

VISUAL=./editor timeout 60 "$PROGRAM" orders.csv X -r 7 --tick 1 < /dev/null > out 2> err

# Without any one of the 50,001 cheapest sells, the price 50,001 has no imbalance and wins.
tail -n 3 out
tail -n 2 out | head -n 1 | tr -s ' ' | grep -qx 'Original book 50000 50,000 1 to buy 50,001'
tail -n 1 out | tr -s ' ' | grep -q '^Scenario 1 50001 50,000 none '

# With 100,000 one-share market buys as well, the book would open at 100,001. The collar stops it at
# 55,000, where each of the sells at 55,000 and below goes to a market order.
awk 'BEGIN { for (n = 1; n <= 100000; n++) printf "X,m%d,buy,1,MKT,09:30\n", n }' >> orders.csv
timeout 60 "$PROGRAM" orders.csv X -r 50000 --tick 1 --collar 10 --no-edit > out
cat > expected <<'END'
X opens at 55000 (reference 50000).
Volume: 55,000 shares. Imbalance: 90,001 to buy.
Collar: 45000 to 55000. Without it, the price would be 100001.
Market orders left unfilled: 45,000 to buy.
END
head -n 4 out | diff expected -

# That book is saved whole, and gives the same report when it's opened again.
timeout 60 "$PROGRAM" orders.csv X -r 50000 --tick 1 --collar 10 --no-edit --save saved.csv | cmp out -
sed -e '2,$s/$/:00/' -e 's/MKT/market/' orders.csv | cmp saved.csv -
timeout 60 "$PROGRAM" saved.csv X -r 50000 --tick 1 --collar 10 --no-edit | cmp out -
