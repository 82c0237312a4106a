# Pivotal Order Explorer

This command is for a market analyst who wants to know how a stock's opening price was set. It reads the buy and sell orders that were queued for the opening auction, which are called the stock's book. It works out the price and who trades, and names every order whose removal alone would move the price. You can then change the book in your editor, and compare the results.

## A first report
Build the program, and run it on [the example](examples/orders.csv):

    stet build -o pivotal
    ./pivotal examples/orders.csv ACME --reference 10.00 --no-edit

It prints this report:

    ACME opens at 10.02 (reference 10.00).
    Volume: 1,000 shares. Imbalance: 500 to buy.

    Fills (5 of 9 orders)
    id  side  shares  limit  time      filled
    B1  buy      700  10.05  09:01:12     700
    B2  buy      400  10.02  09:05:03     300  partial
    S1  sell     300   9.98  09:02:40     300
    S2  sell     400  10.00  09:10:27     400
    S3  sell     300  10.02  09:20:08     300

    Pivotal orders (3)
    id  side  shares  limit  time      price without it
    S1  sell     300   9.98  09:02:40             10.03
    S2  sell     400  10.00  09:10:27             10.04
    S3  sell     300  10.02  09:20:08             10.03

The **opening price** is the one at which the most shares trade, even if no order names it. A tie goes to the smallest imbalance, and then to the price nearest `--reference`, which might be the previous close.

The **imbalance** at a price is the difference between the shares bid at or above it and the shares offered at or below it. At 10.02, buyers want 1,500 shares and sellers offer 1,000, so 500 are left to buy.

The **fills** are the shares that each order trades. The best limits go first, and then the earliest times.

An order is **pivotal** if the auction would give a different price without it. Without S2, ACME would open at 10.04. "No price" counts as a different price, so an order whose removal would stop all trading is pivotal too.

## Trying a scenario
Leave out `--no-edit`, and the program prints that report and then opens the book in your editor:

    ./pivotal examples/orders.csv ACME --reference 10.00

The editor is the one in `VISUAL` or `EDITOR`. One with a window of its own has to wait, as `code --wait` does. It shows a table with a line for each order:

    # id  side  shares  limit  time
    B1    buy      700  10.05  09:01:12
    S1    sell     300   9.98  09:02:40      # pivotal in the original book

Delete, add or change lines, then save and close the editor. The edited book is a scenario. If you delete S2, the program prints the new report, what changed for each order, and then this:

    So far         price  volume    imbalance  pivotal
    Original book  10.02   1,000   500 to buy        3
    Scenario 1     10.04     700  400 to sell        2

    [E]dit again, [r]eset to the original book and edit, or [q]uit?

If the session is killed during an edit, or its terminal is closed, it leaves its table in the temporary folder and doesn't say so.

## Using your own orders
The file is a CSV with the columns `symbol`, `id`, `side`, `shares`, `limit` and `time`, and it's only read. The symbol has to match exactly. One in another case, or with a look-alike letter, counts as another stock. One that differs from yours only by spaces or invisible characters is a mistake.

Limits and the reference price must be multiples of the tick, which is 0.01 unless you set it:

    ./pivotal examples/orders.csv BOLT --reference 0.42 --tick 0.0001 --no-edit

A book of 100,000 orders is recomputed in under a second, and one of a million in about ten. A book whose shares don't add up to a 64-bit integer is refused when it's read.

## Market orders and the collar
A limit of `market` or `MKT`, in any case, makes a market order, in the file or in the table. It accepts every price, and is filled before every limit order on its side. Among market orders the earlier time goes first, and then the higher row. One can be partly filled, and can be pivotal.

Market orders can run through a thin book, so that one stray offer sets the price. `--collar PERCENT` allows only the prices that are within that percent of the reference, ends included:

    ./pivotal examples/orders.csv ACME --reference 10.00 --collar 2.75

It takes a number above 0 and at most 100, with up to two decimal places. With a tick of 0.05, 2.75 percent around 10.05 allows 9.80 to 10.30. If nothing trades at any allowed price, there's no price. Orders with limits outside the collar stay in the book, and trade if they accept the price. Every scenario, and every "price without it", uses the same collar.

A report can then have up to two more lines, such as these:

    Collar: 9.50 to 10.50. Without it, the price would be 99.00.
    Market orders left unfilled: 500 to buy.

Neither a price nor a collar's end goes above the largest limit that's accepted, which is 92233720368.54 with the usual tick.

## Saving a book
`--save PATH` keeps the book of the latest report in PATH:

    ./pivotal examples/orders.csv ACME --reference 10.00 --save acme.csv

That's a file of orders, which you can open another day or send to someone. It starts like this:

    symbol,id,side,shares,limit,time
    ACME,B1,buy,700,10.05,09:01:12
    ACME,S1,sell,300,9.98,09:02:40

It's written just before each report: for the original book, also with `--no-edit`, and for each scenario that gives results, even "no price". A file that's already there is replaced without asking, and is never left half written. A table with mistakes, a failed editor or a reset alone leaves it as it was. An emptied table gives the first line alone.

Other symbols, extra columns, comments, the tick, the reference and the collar aren't saved, so give the same options when you open it. PATH can't be the file that you opened, since that's never changed, so carry on under a new name:

    ./pivotal acme.csv ACME --reference 10.00 --save acme-2.csv

**There are three ways to lose work without a warning:**
- Repeating a `--save` command replaces the saved scenario with the original book at once. To resume, open the saved file, as above.
- Sending the reports to PATH, as with `> PATH` or `| tee PATH`, loses them.
- If the orders come through a pipe, `--save` can't tell that PATH is their file, and replaces it.

If a book can't be saved, standard error says why. Folders aren't created. For the original book, the program stops there. For a scenario, the message comes just above its report, and you can carry on. To try again, mend the cause, edit again and close the editor.

## Keeping the reports
To keep a session's reports, add `| tee reports.txt` to the command. Tee then shares the terminal with the editor and the prompt. So if you're at a terminal and the reports go anywhere else, the program waits 0.4 seconds after each one. It can't tell when the reader has finished. With a slower reader or terminal, a report can still land on the editor, where Ctrl-L redraws vim, or below the prompt. There's no wait with `--no-edit`, or if neither standard input nor standard error is a terminal.

A Ctrl-C in the editor can kill tee. If a scenario's report can't be written, for that or any other reason, the session ends and your table is kept in a new file in the temporary folder, with or without `--save`:

    pivotal: the scenario's report couldn't be written
    pivotal: what you saved is in /tmp/pivotal-047db85a-5dfb-4cde-b7c4-d8f7315dab1b.txt

If it can't be kept, the second line says why. The file has the text that you saved, comments and all, though bytes in a comment that weren't UTF-8 become U+FFFD. To carry on, start again and put it in place of the table. With `2>&1 | tee`, these lines are lost along with the report, so look for the newest `pivotal-*.txt`.

## Joined files and stray quotes
Two rules catch files whose orders would be left out or misread. Such a file is refused with exit code 2 and the line where the row starts. Nothing is reported or saved.

**A later header can't change the columns.** Joined files may repeat the header, but every row is read by the first one. A later row counts as a header if its cells include at least three different ones of the six headings, unless it has a valid side and time. It's a mistake unless all six are where the first header has them. A second file with no header, or with only one or two of the six headings, isn't noticed as such, and its rows are read by the first header.

**No cell may be able to hide a row.** In CSV, all that's between two quotes is one cell, so two ditto marks (`"`) can swallow the orders between them. A cell is a mistake if it holds a line break and at least as many commas as separate the header's columns, which is six for seven columns. That goes for the header too, and for every column and symbol. Other cells may span lines. A real note with a line break and that many commas is refused too, and quotes that swallow a line with too few cells may not be noticed.

## Exit codes
| Code | What it means |
|-|-|
| 0 | The program succeeded. |
| 1 | You quit after an edit that gave no results. |
| 2 | An option was wrong, the file was bad, there was no editor, or the original book couldn't be saved. |
| 3 | The output couldn't be written, your answer couldn't be read, or you quit while the latest report's book was unsaved. |
| 141 | The reports went to a pipe that was closed. |

## What's proved
The compiler proves these rules for every input. The proofs leave out some steps, which [the next section](#whats-only-tested) lists under the same headings.

**The auction** ([src/auctions.stet](src/auctions.stet)), as it's computed and before it's printed:
- The price is never outside the collar, or above the largest limit that's accepted.
- It beats every other allowed multiple of the tick: on shares executed, then on imbalance, then on nearness to the reference. Market orders count at every price. There's no price exactly when nothing can trade at an allowed one.
- The price without the collar follows the same rule, among all prices up to the largest limit.
- No buy is filled above its limit, no sell below its limit, and no order beyond its size.
- Shares bought equal shares sold, and both equal the executed volume.
- An order only gets shares if all those on its side with a better limit, or the same limit and an earlier time, are filled in full. If both are the same, the higher row goes first. Market orders count as having the same, best limit.
- No limit order gets a share while a market order on its side is left short, and market orders are never left short on both sides.
- A book of only market orders never opens anywhere but at the reference.
- At most one order on a side is partly filled. Of those that get shares, it has the worst limit and the latest time at that limit.
- An order is listed as pivotal exactly when running the auction without it, under the same collar, gives a different price, and that price is the one listed.
- It always ends, and no book that's been read can make it overflow or crash, short of running out of memory.

**Reading a book** ([src/order_file.stet](src/order_file.stet), [src/file_layout.stet](src/file_layout.stet) and [src/order_table.stet](src/order_table.stet)), where the file's first row is its only header, symbols are compared character for character, and lines end at LF:
- If the file is accepted, the book has an order for each row whose symbol is exactly the one you asked for, in the file's order, and no others.
- If a table is accepted, the book has an order for each line that isn't blank or a comment, in the table's order, and no others.
- Each order has its row's id, side, shares and limit, with nothing rounded, and its time comes from that row. It's a market order only if its limit says `market` or `MKT`. No two have the same id.
- A session never starts from a file that has a changed header, or a cell that could hide a row after an LF or a CR, by the rules above.

**The session** ([src/main.stet](src/main.stet), [src/terms.stet](src/terms.stet), [src/session.stet](src/session.stet) and [src/kept_table.stet](src/kept_table.stet)):
- It starts from the file, the symbol, the tick, the reference price and the collar on the command line.
- The collar allows exactly the positive multiples of the tick, up to the largest limit, that are within its percent of the reference. Without `--collar` there's none.
- Each scenario is the auction of the table that the editor has just saved, with that same tick, reference price and collar. A failed editor never gives one.
- If the editor ended normally, editing again reopens the text that you saved in it, even if it had mistakes. Any bytes in it that weren't UTF-8 come back as U+FFFD.
- If a scenario's report can't be written, the program tries to put the text that you just saved in a new file, and prints a line on standard error whether or not that works. It never writes that text over another file.

**Comparing** ([src/comparison.stet](src/comparison.stet)):
- A comparison of two books finds each order that was added, deleted or edited, or whose fill or pivotal status changed, and no others.

**Saving** ([src/saving.stet](src/saving.stet) and [src/saved_book.stet](src/saved_book.stet)):
- A book is never saved anywhere but at PATH, and only after a check that PATH isn't your file of orders.
- With `--save`, no report is printed until the original book has been saved.
- Before each scenario's report, its book is saved or the save fails.
- A save that fails always prints a line on standard error. If the latest one failed, quitting doesn't count as a success.
- The text that's made for a save reads, as CSV, as the header and then a row for each order, in the book's order, whatever commas or quotes a symbol or an id has.
- The program itself writes no file but the editor's temporary one, the saved book and a kept table. The editor runs with your rights, so this says nothing about it.

## What's only tested
Tests try all of the following, but no proof covers it.

**The auction:** The report is only tested, including the text of prices and times, and the total of the unfilled market shares.

**Reading a book:** It's only tested that a correct file or table is accepted. So are which ids are allowed, working out a time from its text, matching a cell to a heading, and line breaks in a cell other than LF and CR. Two things would mislead you despite the proofs, and it's only tested that they're refused: a symbol that differs from yours only by spaces or invisible characters, and a line that ends with another kind of line break.

**The session:** It's only tested that every correct table gives a scenario. So are writing the table, the prompt, resets, keeping the editor on the terminal and the wait after a report.

**Comparing:** Choosing the two books to compare, and printing a row for each order that's found, are only tested.

**Saving:** It's only tested that a save succeeds when it can, that PATH holds the latest report's book when you quit, that it's never half written, and that it opens with the same orders. So are the text of each cell, and repeating the check of PATH before each save.

**Everywhere:** The words of every message are only tested, including the path of a kept table. So are the exit codes, including the one for a failed save. Outside the auction, overflow and indexes are guarded at run time.

### How it's tested
`stet test --scripts` runs the tests, and `stet prove` runs the proofs.
- The price, the fills and the pivotal orders are compared with a slow, independent model. So is all that a session prints on standard output, apart from its spacing, for generated books with market and limit orders, ticks, reference prices, collars, edits, mistakes, failed editors and resets.
- With `--save`, such sessions also check the file after each edit, with saves that fail. Others lose their reader during an edit, or time what follows each report.
- Generated files have changed headers and stray quotes, and a simulated disk tries kills, power cuts and two runs at once.
- The scripts in test/ run the built program with a stand-in editor, through tee on a terminal, and on books of 200,000 and 300,000 orders.
