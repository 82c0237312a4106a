# Pivotal Order Explorer

Opens one symbol's opening-auction book in your editor. After each edit it recomputes the price and the fills, names every order whose removal alone would move the price, and compares the result with your earlier ones.

## Running it

    stet build -o pivotal
    ./pivotal examples/orders.csv ACME --reference 10.00
    ./pivotal examples/orders.csv BOLT --reference 0.42 --tick 0.0001 --no-edit
    ./pivotal examples/orders.csv ACME --reference 10.00 --collar 2.75
    ./pivotal examples/orders.csv ACME --reference 10.00 --save acme.csv

The file is a CSV of orders with the columns `symbol`, `id`, `side`, `shares`, `limit` and `time`, as in [the example](examples/orders.csv). It's only read. Limits and the reference price must be multiples of `--tick`, which is 0.01 unless you set it. `--no-edit` prints the report without opening an editor. To keep a session's reports, add `| tee reports.txt` (see [below](#keeping-the-reports)).

The editor is the one in `VISUAL` or `EDITOR`. One with a window of its own has to wait, as `code --wait` does. It shows a line for each order:

    # id  side  shares  limit  time
    B1    buy      700  10.05  09:01:12
    S1    sell     300   9.98  09:02:40      # pivotal in the original book

Delete, add or change lines, then save and close the editor. Deleting S2 from the example prints the new fills and pivotal orders, what changed for each order, and then:

    So far         price  volume    imbalance  pivotal
    Original book  10.02   1,000   500 to buy        3
    Scenario 1     10.04     700  400 to sell        2

    [E]dit again, [r]eset to the original book and edit, or [q]uit?

A book of 100,000 orders is recomputed in under a second, and one of a million in about ten.

The exit code is 0 on success, 1 if you quit after an edit that gave no results, 2 for a wrong option, a bad file, no editor or an original book that couldn't be saved, and 3 if the output couldn't be written, your answer couldn't be read, or you quit while the latest report's book was unsaved. It's 141 if the reports went to a pipe that was closed.

## Joined files and stray quotes
Two rules catch files whose orders would be left out or misread. Such a file is refused with exit code 2 and the line where the row starts. Nothing is reported or saved.

**A changed header.** Joined files may repeat the header, but every row is read by the first one. A later row counts as a header if its cells include at least three different ones of the six headings, unless it has a valid side and time. It's a mistake unless all six are where the first header has them. A second file with no header, or with only one or two of the six headings, isn't noticed as such, and its rows are read by the first header.

**A cell that could hide a row.** In CSV, all that's between two quotes is one cell, so two ditto marks (`"`) can swallow the orders between them. A cell is a mistake if it holds a line break and at least as many commas as separate the header's columns, which is six for seven columns. That goes for any row and column, whatever the symbol. Other cells may span lines. A real note with a line break and that many commas is refused too, and quotes that swallow a line with too few cells may not be noticed.

## Keeping the reports
With `| tee reports.txt`, tee shares the terminal with the editor and the prompt. So if you're at a terminal and the reports go anywhere else, the program waits 0.4 seconds after each one. It can't tell when the reader has finished. With a slower reader or terminal, a report can still land on the editor, where Ctrl-L redraws vim, or below the prompt. There's no wait with `--no-edit`, or if neither standard input nor standard error is a terminal.

A Ctrl-C in the editor can kill tee. If a scenario's report can't be written, for that or any other reason, the session ends and your table is kept in a new file in the temporary folder, with or without `--save`:

    pivotal: the scenario's report couldn't be written
    pivotal: what you saved is in /tmp/pivotal-047db85a-5dfb-4cde-b7c4-d8f7315dab1b.txt

If it can't be kept, the second line says so. The file has the text that you saved, comments and all, though bytes in a comment that weren't UTF-8 become U+FFFD. To carry on, start again and put it in place of the table. With `2>&1 | tee`, these lines are lost along with the report, so look for the newest `pivotal-*.txt`.

## Market orders and the collar
A limit of `market` or `MKT`, in any case, makes a market order, in the file or in the table. It accepts every price, and is filled before every limit order on its side. Among market orders the earlier time goes first, and then the higher row. One can be partly filled, and can be pivotal.

Market orders can run through a thin book, so that one stray offer sets the price. `--collar PERCENT` allows only the prices that are within that percent of the reference, ends included. It takes a number above 0 and at most 100, with up to two decimal places. With a tick of 0.05, 2.75 percent around 10.05 allows 9.80 to 10.30. If nothing trades at any allowed price, there's no price. Orders with limits outside the collar stay in the book, and trade if they accept the price. Every scenario, and every "price without it", uses the same collar.

The report then has up to two more lines:

    Collar: 9.50 to 10.50. Without it, the price would be 99.00.
    Market orders left unfilled: 500 to buy.

Neither a price nor a collar's end goes above the largest limit that's accepted, which is 92233720368.54 with the usual tick.

## Saving a book
`--save PATH` keeps the book of the latest report in PATH, as a file of orders that you can open another day or send to someone:

    symbol,id,side,shares,limit,time
    ACME,B1,buy,1500,market,09:01:12.250
    ACME,S1,sell,1000,10.00,09:02:00

It's written just before each report: for the original book, also with `--no-edit`, and for each scenario that gives results, even "no price". A file that's already there is replaced without asking, and is never left half written. A table with mistakes, a failed editor or a reset alone leaves it as it was. An emptied table gives the first line alone.

Other symbols, extra columns, comments, the tick, the reference and the collar aren't saved, so give the same options when you open it. PATH can't be the file that you opened, since that's never changed, so carry on under a new name:

    ./pivotal acme.csv ACME --reference 10.00 --save acme-2.csv

If a book can't be saved, standard error says why. Folders aren't created. For the original book, the program stops there. For a scenario, the message comes just above its report, and you can carry on. To try again, mend the cause, edit again and close the editor.

## What's proved
**The auction** keeps these rules for every book (see [src/auctions.stet](src/auctions.stet)):
- The price is never outside the collar, or above the largest limit that's accepted.
- It beats every other allowed multiple of the tick: on shares executed, then on imbalance, then on nearness to the reference. Market orders count at every price. There's no price exactly when nothing can trade at an allowed one.
- The price without the collar follows the same rule, among all prices up to the largest limit.
- No buy is filled above its limit, no sell below its limit, and no order beyond its size.
- Shares bought equal shares sold, and both equal the executed volume.
- An order only gets shares if all those on its side with a better limit, or the same limit and an earlier time, are filled in full. If both are the same, the higher row goes first. Market orders count as having the same, best limit.
- No limit order gets a share while a market order on its side is left short, and market orders are never left short on both sides.
- A book of only market orders never opens anywhere but at the reference.
- At most one order on a side is partly filled. Of those that get shares, it has the worst limit and the latest time at that limit.
- An order is listed as pivotal exactly when running the auction without it, under the same collar, gives a different price, and that price is the one listed.
- It always ends, and no book that's been read can make it overflow or crash, short of running out of memory.

These stop at the computed outcome. Printing it, and adding up the unfilled market shares, are only tested.

**The book is the one that you gave it** (see [src/order_file.stet](src/order_file.stet) and [src/order_table.stet](src/order_table.stet)):
- If the file is accepted, the book has an order for each row whose symbol is exactly the one you asked for, in the file's order, and no others.
- If a table is accepted, the book has an order for each line that isn't blank or a comment, in the table's order, and no others.
- Each order has its row's id, side, shares and limit, with nothing rounded. It's a market order only if its limit says `market` or `MKT`. No two have the same id.
- A session never starts from a file that has a changed header, or a cell that could hide a row, by the rules above. Matching a cell to a heading is only tested, as are line breaks in a cell other than LF and CR.

Its time is proved to come from its own row, but working out that time from the text is only tested. So is that a correct file or table is accepted, and what's said about a wrong one.

The proofs take the file's first row as its only header, compare symbols character for character, and end lines at LF. These would mislead you there, so they're refused, but that's only tested:
- a symbol that differs from yours only by spaces or invisible characters
- any other kind of line break

A symbol in another case, or with a look-alike letter, counts as another stock.

**The session** (see [src/main.stet](src/main.stet) and [src/session.stet](src/session.stet)):
- It starts from the file, the symbol, the tick, the reference price and the collar on the command line.
- The collar allows exactly the positive multiples of the tick, up to the largest limit, that are within its percent of the reference (see [src/terms.stet](src/terms.stet)). Without `--collar` there's none.
- Each scenario is the auction of the table that the editor has just saved, with that same tick, reference price and collar. A failed editor never gives one.
- If the editor ended normally, editing again reopens the text that you saved in it, even if it had mistakes. Any bytes in it that weren't UTF-8 come back as U+FFFD.
- If a scenario's report can't be written, the program tries to put the text that you just saved in a new file, and prints a line on standard error whether or not that works. It never writes that text over another file.

That every correct table does give a scenario is only tested, as are the prompt, resets, keeping the editor on the terminal and the wait after a report. So are the words about a kept table, including the path in them.

**A comparison** finds each order that was added, deleted or edited, or whose fill or pivotal status changed, and no others (see [src/comparison.stet](src/comparison.stet)). Choosing the two books to compare, and printing a row for each order found, are only tested.

**Saving** (see [src/saving.stet](src/saving.stet) and [src/saved_book.stet](src/saved_book.stet)):
- A book is never saved anywhere but at PATH, and only after a check that PATH isn't your file of orders. Repeating that check before each save is only tested.
- With `--save`, no report is printed until the original book has been saved.
- Before each scenario's report, its book is saved or the save fails.
- A save that fails always prints a line on standard error. If the latest one failed, quitting doesn't count as a success. Turning that into the program's exit code is only tested.
- The text that's made for a save reads, as CSV, as the header and then a row for each order, in the book's order, whatever commas or quotes a symbol or an id has.

It's only tested that a save succeeds when it can, that PATH holds the latest report's book when you quit, that it's never half written, and that it opens with the same orders. The text of each cell and the words of the message are only tested too.

The compiler also checks that the program itself writes no file but the editor's temporary one, the saved book and a kept table. The editor runs with your rights, so that says nothing about it.

## What's only tested or checked at run time
Besides the limits above, writing the table, the text of prices and times, which ids are allowed, the error messages and the exit codes are only tested.

The price, fills and pivotal orders are also tested against a slow, independent model. So is all that a session prints on standard output, apart from its spacing, for generated books with market and limit orders, ticks, reference prices, collars, edits, mistakes, failed editors and resets. With `--save`, such sessions also check the file after each edit, with saves that fail. Others lose their reader during an edit, or time what follows each report. Generated files have changed headers and stray quotes. A simulated disk tries kills, power cuts and two runs at once. The scripts in test/ run the built program with a stand-in editor, through tee on a terminal, and on books of 200,000 and 300,000 orders.

Outside the auction, overflow and indexes are guarded at run time. A book whose shares don't add up to a 64-bit integer is refused when it's read.
