# Pivotal Order Explorer

Opens one symbol's opening-auction book in your editor. After each edit it recomputes the price and the fills, names every order whose removal alone would move the price, and compares the result with your earlier ones.

## Running it

    stet build -o pivotal
    ./pivotal examples/orders.csv ACME --reference 10.00
    ./pivotal examples/orders.csv BOLT --reference 0.42 --tick 0.0001 --no-edit

The file is a CSV of limit orders with the columns `symbol`, `id`, `side`, `shares`, `limit` and `time`, as in [the example](examples/orders.csv). It's only read. Limits and the reference price must be multiples of `--tick`, which is 0.01 unless you set it. `--no-edit` prints the report without opening an editor.

The editor is the one in `VISUAL` or `EDITOR`. One with a window of its own has to wait, as `code --wait` does. It shows a line for each order:

    # id  side  shares  limit  time
    B1    buy      700  10.05  09:01:12
    S1    sell     300   9.98  09:02:40      # pivotal in the original book

Delete, add or change lines, then save and close the editor. Deleting S2 from the example prints the new fills and pivotal orders, what changed for each order, and then:

    So far         price  volume    imbalance  pivotal
    Original book  10.02   1,000   500 to buy        3
    Scenario 1     10.04     700  400 to sell        2

    [E]dit again, [r]eset to the original book and edit, or [q]uit?

A book of 100,000 orders is recomputed in under a second, and one of a million in about ten.

The exit code is 0 on success, 1 if you quit after an edit that gave no results, 2 for a wrong option, a bad file or no editor, and 3 if the output couldn't be written or your answer couldn't be read.

## What's proved
For every book, the computed auction keeps these rules (see [src/auctions.stet](src/auctions.stet)):
- The price beats every other multiple of the tick: on shares executed, then on imbalance, then on nearness to the reference. There's no price exactly when nothing can trade.
- No buy is filled above its limit, no sell below its limit, and no order beyond its size.
- Shares bought equal shares sold, and both equal the executed volume.
- An order only gets shares if all those on its side with a better limit, or the same limit and an earlier time, are filled in full.
- At most one order on a side is partly filled. Of those that get shares, it has the worst limit and the latest time at that limit.
- An order is listed as pivotal exactly when running the auction without it gives a different price, and that price is the one listed.

The compiler also checks that the program itself writes no file but the editor's temporary one.

## What's only tested or checked at run time
Reading the CSV and the table, the editing session, the printed reports and the comparisons are only tested. So is the rule that the higher row goes first when two orders have the same limit and time. The price, fills and pivotal orders are also tested against a slow, independent model.

Arithmetic overflow is guarded at run time. A book whose shares don't add up to a 64-bit integer is refused when it's read.
