# Notes

## Rules that must always hold
1. The opening price is never outside the collar. Of the allowed prices, it's the one that executes the most shares. Ties go to the smallest imbalance, and then to the price nearest the reference.
2. No buyer pays more than their limit, no seller gets less than theirs, and nobody trades more shares than they ordered.
3. Shares bought equal shares sold, and both equal the executed volume.
4. Nobody jumps the queue: an order gets shares only when every order with a better price, or the same price and an earlier time, is filled in full. A market order counts as better than any limit, so no limit order gets a share while a market order on its side is left short. At most one order on a side is partly filled, and it's the last one to get shares.
5. An order, market or limit, is reported as pivotal exactly when recomputing without it, under the same collar, gives a different price.
6. The results are for exactly the table that I saved. A line with a mistake is never skipped or guessed at, and doesn't cost me my edits.
7. My file of orders is never changed, even if `--save` names it.
8. Opening a saved book that has orders, with the same symbol, tick, reference and collar, gives the same orders in the same order, and so the same price, fills and pivotal orders.
9. A book that couldn't be saved never goes unmentioned.
10. A file with a changed header, or a cell that could hide a row, by the rules in README.md, never gives a report.
11. If a scenario's report can't be written, I'm told where my table is, or that it couldn't be kept.
12. Keeping a table never replaces another file.

## Other rules
### The auction and its report
- A side's marginal price is the worst limit that gets shares, which needn't be the opening price.
- Fills list only the orders that get shares, in priority order. Pivotal orders are in the table's order. A market order's limit is always written as `market`.
- The lines about the collar and unfilled market orders follow the volume, or the line that says there's no price. The price without the collar is only given if it's different.
- A scenario is compared with the last one that gave results, or with the original at first and after a reset. Orders are matched by id, and a change in "price without it" alone isn't listed.
- Reports go to standard output, and the prompt and errors to standard error. A pipe that's closed during the original report ends the program without a message.

### Orders
- Prices are positive, with up to eight decimal places, and at most 92233720368.54775807. Prices and the collar's percent are read by their value, so 2.750, +5 and 1e1 are accepted. An empty limit is a mistake.
- Shares are positive whole numbers, without commas.
- Times are within one day, as HH:MM or HH:MM:SS with up to nine decimal places. An order's time is only what its row says, so repricing it keeps its time.
- An id is one printable word that doesn't start with `#`. It can't have invisible characters or U+FFFD, and it only has to be unique within its symbol.
- Ids are case-sensitive. Sides and column names aren't.

### The file of orders
- Its columns may be in any order, extra ones are ignored, and cells are trimmed. None of the six may appear twice.
- Every row has to name a symbol, but other symbols' orders aren't checked.
- The symbol that's asked for has to have an order in the file, and can't contain control characters or line breaks.
- Every wrong row is reported, but nothing is read below a wrong or changed header, invalid CSV or a row of the wrong length. A later header with both a byte-order mark and quoted headings is invalid CSV.
- The last line needn't end, so a file that's cut short in its last cell can be accepted.

### Editing
- The table's opening comments give the collar's ends, and say that a limit can be `market`.
- The editor draws on the terminal, if there is one, even when the reports go to a file or a pipe.
- A table with mistakes gives no results, and each wrong line is reported. An emptied table is a scenario with no price.
- A table that comes back untouched is a scenario with no changes, and gets no warning. What an editor saves after it has returned is never read.
- Lines end with LF or CR LF. Any other line break, such as a lone carriage return, a form feed or U+2028, is a mistake in the table, even in a comment. All of these count as line breaks in a cell of the file too.
- The editor has to save UTF-8. Other bytes become U+FFFD, which is a mistake in an order. So a kept table need only be exact if it was saved as UTF-8.
- If the editor exits with an error, that edit isn't used. If it had saved a change, the file is kept and its path is printed.
- At the prompt, Enter edits again and the end of the input quits. Nothing is kept after quitting, except the book that `--save` wrote.
- A table that's kept after a lost report can only be read by its owner. The exit code is the same whether or not it could be kept.

### Saving
- A wrong option or a bad file of orders saves nothing.
- A saved book's sides, limits and times are as in the report, and its shares have no commas. Cells are quoted as CSV requires, lines end with LF, and an id such as `=1+1` is saved as it is.
- A save fails if PATH leads to the file of orders by any spelling or link, and the message for a failed save names PATH.
- A save replaces a read-only PATH without a warning, if the user is root.
- If PATH is a link, the file that it leads to is replaced. A pipe or a device, such as /dev/stdout, can't be saved to, though /dev/null can.
- A link in the temporary folder can't lead out of it, whether it's given as PATH, as the file of orders or as TMPDIR.
