# Notes

## Open questions about the spec
- **Which order is the partly filled one?** The spec fills by price and then time, and also calls the partly filled order "the latest-timed order at the marginal price". Both can't hold when shares run out before the last order at that price. Time priority wins here: the partly filled order is the latest *of those that get any shares* at the marginal price, and later ones get none. A side's marginal price is the worst limit that gets shares, which needn't be the opening price.
- **Which prices may the stock open at?** Here, any whole number of ticks, even one that no order names. That always leaves a single winner. If only the orders' limits could win, two could be equally near the reference price, and the spec has no rule for that.
- **Is "no price" a different price?** Here it is. A book in which nothing can trade has no opening price, so an order whose removal stops all trading is pivotal.
- **Where does the book come from?** The spec doesn't say. Here it's a CSV file of limit orders, and the reference price is an option. There are no market orders, since the spec gives every order a limit.
- **Does the editor have to save UTF-8?** Here it does. Other bytes become U+FFFD, so they're a mistake in an order, and a comment loses its accented letters when the table reopens. Keeping them would mean running the editor without the `user` module.
- **What if the editor doesn't wait?** One that returns at once, such as `code` without `--wait`, gives a scenario with no changes, and what it saves later is never read. The tool could warn whenever the table comes back untouched, but that would also fire when the analyst only looked.

## Rules that must always hold
1. The opening price is the one that executes the most shares. Ties go to the smallest imbalance, and then to the price nearest the reference.
2. No buyer pays more than their limit, no seller gets less than theirs, and nobody trades more shares than they ordered.
3. Shares bought equal shares sold, and both equal the executed volume.
4. Nobody jumps the queue: an order gets shares only when every order with a better price, or the same price and an earlier time, is filled in full. So at most one order on a side is partly filled, and it's the last one to get shares.
5. An order is reported as pivotal exactly when recomputing without it gives a different price.
6. The results are for exactly the table that I saved. A line with a mistake is never skipped or guessed at, and doesn't cost me my edits.
7. My file of orders is never changed.

## Other rules
- The imbalance at a price is the difference between the shares bid at or above it and the shares offered at or below it.
- An order's time is only what its row says, so repricing it keeps its time. Times are within one day, as HH:MM or HH:MM:SS with up to nine decimal places.
- Prices are positive, with up to eight decimal places, and are never rounded. They may have a + or an exponent, as in 1e2. Shares are positive whole numbers, without commas.
- An id is one printable word that doesn't start with `#`, and is unique within its symbol. It can't have invisible characters, or U+FFFD, which stands for bytes that aren't UTF-8. Comparisons match orders by id.
- A symbol has to match in full, and the one asked for can't contain control characters or line breaks.
- A row whose symbol looks like the one asked for, but differs in its spacing or by invisible characters, is a mistake.
- Symbols and ids are case-sensitive. Sides and column names aren't.
- The CSV's columns may be in any order, extra ones are ignored, and cells are trimmed. None of the six may appear twice. Other symbols' rows only have to be valid CSV and name a symbol.
- The header may come again, as in files that were joined. It's a mistake if it then has the six columns in other places.
- A symbol with no orders in the file is an error. An emptied table is a scenario with no price.
- The original book's report is printed before the editor first opens.
- Fills list only the orders that get shares, in priority order. Pivotal orders are in the table's order.
- A table with mistakes gives no results. Each wrong line is reported, and editing again reopens the table as it was saved.
- The table's lines end with LF or CR LF. Any other line break inside a line, such as a lone carriage return, a form feed or U+2028, is a mistake, even in a comment.
- If the editor exits with an error, that edit isn't used. If it had saved a change, the file is kept and its path is printed.
- A scenario is compared with the last one that gave results, or with the original at first and after a reset.
- At the prompt, Enter edits again and the end of the input quits. Scenarios aren't kept after quitting.
- The editor draws on the terminal, if there is one, even when the reports go to a file or a pipe.
- Reports go to standard output, and the prompt and errors to standard error. A closed output pipe ends the program quietly with 141.
