# Notes

## Open questions about the spec
- Is it enough that a kept table is exact only if it was saved as UTF-8? The ticket says "exactly as I saved it", but `user.any_editor` has replaced any other bytes, and removed the editor's file, before the report is written. That can only affect a comment, since such bytes in an order give no report. To keep them, the program would have to run the editor itself.

## Rules that must always hold
1. The opening price is never outside the collar. Of the allowed prices, it's the one that executes the most shares. Ties go to the smallest imbalance, and then to the price nearest the reference.
2. No buyer pays more than their limit, no seller gets less than theirs, and nobody trades more shares than they ordered.
3. Shares bought equal shares sold, and both equal the executed volume.
4. Nobody jumps the queue: an order gets shares only when every order with a better price, or the same price and an earlier time, is filled in full. A market order counts as better than any limit, so no limit order gets a share while a market order on its side is left short. At most one order on a side is partly filled, and it's the last one to get shares.
5. An order, market or limit, is reported as pivotal exactly when recomputing without it, under the same collar, gives a different price.
6. The results are for exactly the table that I saved. A line with a mistake is never skipped or guessed at, and doesn't cost me my edits.
7. My file of orders is never changed, even if `--save` names it.
8. Opening a saved book that has orders, with the same symbol, tick, reference and collar, gives the same orders in the same order, and so the same price, fills and pivotal orders.
9. A book that couldn't be saved never goes unmentioned.
10. A file with a changed header, or a cell that could hide a row, by the rules below, never gives a report.
11. If a scenario's report can't be written, I'm told where my table is, or that it couldn't be kept.
12. Keeping a table never replaces another file.

## Other rules
- Time priority decides which order is partly filled. It's the latest *of those that get any shares* at the marginal price, and later ones get none. A side's marginal price is the worst limit that gets shares, which needn't be the opening price.
- Any allowed tick may be the price, even one that no order names.
- "No price" is a different price, so an order whose removal stops all trading is pivotal. There's no price when nothing can trade at any allowed one.
- The imbalance at a price is the difference between the shares bid at or above it and the shares offered at or below it. Market orders count at every price, so a book with only those, on both sides, opens at the reference.
- A limit of `market` or `MKT`, in any case, makes a market order, and is always written back as `market`. An empty limit is a mistake.
- Among market orders the earlier time goes first, and then the higher row.
- `--collar` takes a percent above 0 and at most 100, with up to two decimal places. It allows the positive multiples of the tick that are no further from the reference than that percent of the reference, exactly, ends included.
- The percent is read as a price is, by its value, so 2.750, +5 and 1e1 are accepted.
- Orders with limits outside the collar stay in the book, and trade if they accept the price.
- Every scenario uses the same collar. The table's first comment gives its ends, and its opening comments say that a limit can be `market`.
- Neither a price nor a collar's end goes above the largest limit that's accepted, which is the last multiple of the tick up to 92233720368.54775807.
- After the volume, or the line that says there's no price, a report gives the collar's ends if there's a collar, and the price without it if that's different. Then it gives the total of any market shares left unfilled, and their side.
- An order's time is only what its row says, so repricing it keeps its time. Times are within one day, as HH:MM or HH:MM:SS with up to nine decimal places.
- Prices are positive, with up to eight decimal places, and are never rounded. They may have a + or an exponent, as in 1e2. Shares are positive whole numbers, without commas.
- An id is one printable word that doesn't start with `#`, and is unique within its symbol. It can't have invisible characters, or U+FFFD, which stands for bytes that aren't UTF-8. Comparisons match orders by id.
- A symbol has to match in full, and the one asked for can't contain control characters or line breaks.
- A row whose symbol looks like the one asked for, but differs in its spacing or by invisible characters, is a mistake.
- Symbols and ids are case-sensitive. Sides and column names aren't.
- The book comes from a CSV file, and the reference price from an option. The CSV's columns may be in any order, extra ones are ignored, and cells are trimmed. None of the six may appear twice. Other symbols' rows only have to be valid CSV and name a symbol.
- The header may come again, as in files that were joined. A later row counts as a header if it has at least three different ones of the six headings, unless it has a valid side and time. It's a mistake unless all six are where the first header has them, and nothing below it is then read.
- A later header that has both a byte-order mark and quoted headings is refused, as invalid CSV.
- The file's last line needn't end, so one that's cut short in its last cell can be accepted.
- A cell is a mistake if it holds a line break and at least as many commas as separate the header's columns, since it could hide a row. That goes for the header too, and for every column and symbol. Any kind of line break counts, as in the table.
- A symbol with no orders in the file is an error. An emptied table is a scenario with no price.
- The original book's report is printed before the editor first opens.
- Fills list only the orders that get shares, in priority order. Pivotal orders are in the table's order.
- A table with mistakes gives no results. Each wrong line is reported, and editing again reopens the table as it was saved.
- The table's lines end with LF or CR LF. Any other line break inside a line, such as a lone carriage return, a form feed or U+2028, is a mistake, even in a comment.
- The editor has to save UTF-8. Other bytes become U+FFFD, so they're a mistake in an order, and a comment loses its accented letters when the table reopens, or is kept after a lost report.
- A table that comes back untouched is a scenario with no changes, and gets no warning. What an editor saves after it has returned is never read.
- If the editor exits with an error, that edit isn't used. If it had saved a change, the file is kept and its path is printed.
- If the terminal is closed or the program is killed during an edit, the editor's file stays in the temporary folder, unmentioned.
- A scenario is compared with the last one that gave results, or with the original at first and after a reset. A change in an order's "price without it" alone isn't listed.
- At the prompt, Enter edits again and the end of the input quits. Nothing is kept after quitting, except the book that `--save` wrote.
- The editor draws on the terminal, if there is one, even when the reports go to a file or a pipe.
- A session waits 0.4 seconds after each report, if standard output isn't a terminal but standard input or standard error is. `--no-edit` never waits.
- Reports go to standard output, and the prompt and errors to standard error. A closed output pipe ends the program with 141, quietly if that's during the original report.
- If a scenario's report can't be written, for any reason and even with `--save`, its table is kept in a new file in the temporary folder, which only its owner can read. Standard error gives the path, or says why it couldn't be kept. The exit code is the same either way.
- `--save PATH` writes the book of each report before that report is printed, even one with no price. It replaces the file at PATH whole or not at all, and creates no folder. A wrong option, a bad file, a table with mistakes, a failed editor and a reset write nothing.
- A saved book has the header `symbol,id,side,shares,limit,time`, and then a row for each order in the table's order. Sides, limits and times are as in the report, shares have no commas, cells are quoted as CSV requires, and lines end with LF.
- A failed save is reported on standard error, with PATH and the reason. For the original book, the program then exits with 2. For a scenario it carries on, and quitting exits with 3 unless a later scenario has been saved.
- A save fails if PATH leads to the file of orders, by any spelling or link. That's checked before each save. If the orders came through a pipe, there's no such file to check.
- A save gives no warning if PATH is also where the reports go, or is read-only and the user is root. An id such as `=1+1` is saved as it is.
- If PATH is a link, the file that it leads to is replaced, but a link in the temporary folder can't lead out of it, and nor can one that's given as the file of orders or as TMPDIR. A pipe or a device, such as /dev/stdout, can't be saved to, though /dev/null can.
