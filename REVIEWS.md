# Reviews
The owner has answered both of these. The two bugs, the joined header, the ditto marks and the lost edit were fixed, and the other questions are settled as the program behaves.

## 2027-01-07, of a3ad4c8
**No bug found.**

### What was tried
All of it ran through the built program.
- 1,500 generated sessions of three books each, against a new brute-force model: prices, fills, pivotal orders, market orders, collars, eight ticks, ties, and commas and quotes in symbols and ids. Each saved file was compared byte for byte, and the last one, if it had orders, was reopened.
- Odd files and options: byte-order marks, joined and doubled files, stray quotes, a file cut short, a pipe as FILE, malformed times and prices, and the largest shares, limits and ticks.
- `--save` to folders, links, pipes, devices, odd names and FILE under other names. Also a folder or link that's replaced during an edit, a limit on the file's size, and 30 pairs of runs that shared a PATH and were killed. No book was left half written, and no failed save went unmentioned.
- Editors that fail, don't wait, remove or empty the table, or save CR LF, a byte-order mark or Latin-1. Ctrl-C and Ctrl-D at a terminal, and a closed or full standard error.
- Speed is as README.md says: 0.7 s for 100,000 orders and about 8 s for a million, even if they all tie.

### For the owner to decide
Each of these follows the ticket or NOTES.md, or falls in a gap that they leave, but could hurt a user. The worst are first.

1. **A saved scenario is easily replaced by the original book.** Delete S2 in `pivotal examples/orders.csv ACME -r 10 --save s.csv`, and quit. Running that command again puts the original in s.csv at once, even if it then stops with code 2 because no editor is set. So does answering `r` and closing the editor. The ticket asks for this, but repeating yesterday's command is a natural way to try to resume. Should the old file be kept as a backup?
2. **A joined file's orders can be left out or misread without a warning,** if its header both moves the columns and renames one. This gives "no opening price" and code 0 for `A -r 10`, though the two orders match:

       symbol,id,side,shares,limit,time
       A,b,buy,100,10.00,09:00
       id,symbol,side,shares,price,time
       s,A,sell,100,10.00,09:01

   With `limit` for `price`, it's refused. After `symbol,id,side,price,qty,time`, a sell of 100 at 10 is read as 10 at 100. Should a row with most of the headings be refused too?
3. **A symbol in another case, or with a look-alike letter, is another stock.** Change S2's symbol in the example to `acme`, or spell it with a Cyrillic А, and ACME opens at 10.04 and not 10.02, with no warning. Should that be a mistake, as stray spaces are?
4. **Quitting after a table with a mistake loses that whole edit,** also with `--save`. Delete S2, mistype one side and quit: the code is 1, PATH has the earlier book and no draft is kept. Should it be kept, as a failed editor's is?
5. **An editor that doesn't wait gives "No changes".** What it saves later never reaches a report or PATH, and the code is that of a success. Should an untouched table get a warning, now that the analyst may count on `--save`?
6. **A file that's cut short in its last cell can be accepted.** With `limit` as the last column, a final `10.04` cut to `10` moved the price from 10.04 to 10.00. Should a missing final line end get a warning?
7. **`--save r.txt > r.txt`, or `| tee r.txt`, loses the report.** The book replaces it, with no warning. Should that be refused?
8. **FILE can't be opened through a link that leads out of the temporary folder.** It exits with 2, with "access is denied" and advice to edit package.stet. Nor can the editor open if TMPDIR is such a link. NOTES.md gives this limit only for PATH. Is it wanted for these too?
9. **A saved book that's reopened can't be saved under its own name.** This is the open question in NOTES.md. It's refused clearly, and nothing is lost.

## 2027-01-07, of 13b48aa
**Two bugs, both in what the terminal shows with `| tee reports.txt`,** which README.md recommends. No wrong price, fill or pivotal order was found.

### Bugs
Both were seen with `EDITOR=vim`, in a tmux window of 100 by 24. Neither happened without `| tee`.

1. **On a large book, the report is printed over the editor's screen.**

       awk 'BEGIN { print "symbol,id,side,shares,limit,time"; for (i = 0; i < 20000; i++)
         print "A,O" i "," (i % 2 ? "buy" : "sell") ",100,10.00,09:00" }' > big.csv
       pivotal big.csv A -r 10 | tee reports.txt

   The editor should show the table. NOTES.md says that the original report is printed before the editor first opens, and that the editor draws on the terminal even when the reports go to a pipe.

   Instead, the end of the report lands on top of vim, in ragged lines, and hides the table until Ctrl-L redraws it. With another book of that size, the two were mixed, so that the screen showed `tick 0.010` and a time of `09:04:000`. An analyst who edits then isn't seeing the lines that they change. It happened in 5 of 5 runs with 20,000 orders and with 100,000, and in none with 5,000 or fewer. The report in reports.txt isn't harmed.

2. **On any book, the prompt comes before the scenario's report.** Run `pivotal examples/orders.csv ACME -r 10 | tee reports.txt`, delete S2, and save and close the editor.

   The prompt should follow the "So far" table, as README.md shows.

   Instead, it's printed above `== Scenario 1 ==`, and the report is long enough to scroll it out of a 24-line window. The screen ends with the table and a blank line, so the program seems to hang while it waits for an answer. `q` still works, and Enter reopens the editor. It happened in every one of over 50 runs, with 9 to 100,000 orders.

### What was tried
All of it ran through the built program, and it leaves out what the last review covered.
- Real vim and ed in tmux, with and without `| tee`: Ctrl-Z and `fg`, Ctrl-C, `:cq`, a closed terminal, and orders on standard input. Also four signals during an edit, odd values of TMPDIR and VISUAL, and tables that were doubled, saved as UTF-16 or had two lines joined.
- Options in other orders and given twice. `--save` outside the temporary folder, with `..`, dangling links, a name of 255 bytes, a name that isn't UTF-8, private and read-only files (as root), and closed standard input or output.
- Files as spreadsheets export them: every cell quoted, rows of only commas, ditto marks, notes with odd line breaks, and other encodings.
- Other shapes of large input: 5 million rows of 5,000 symbols (0.9 s), 10,000 columns, 300,000 mistakes, long and non-ASCII ids, 200,000 orders all edited (3.7 s), and 1,000 scenarios in a session (3.8 s). None was unduly slow.

### For the owner to decide
These are in addition to the last review's. The worst are first.

1. **Two ditto marks in an extra column hide orders, with no warning.** By CSV's rules, all that's between them is one cell, so s2 isn't in this book. `A -r 10` opens at 10.05 for 50 shares, and without the marks at 10.00 for 100. Should a cell that holds what looks like one of the symbol's rows be refused?

       symbol,id,side,shares,limit,time,note
       A,b,buy,100,10.05,09:00,desk 4
       A,s1,sell,50,10.05,09:01,"
       A,s2,sell,100,10.00,09:02,"

2. **With `| tee`, Ctrl-C in the editor can end the session.** Interrupting `:!sleep 5` in vim also kills tee. Vim carries on, but once it's closed the program exits with 141, with no report or message. `--save` still gets the edit. Without it, no copy is kept. Should the table be kept then, as a failed editor's is?
3. **`cat f.csv | pivotal /dev/stdin ACME -r 10 --no-edit --save f.csv` replaces the file of orders,** and its other symbols are lost. The program can't know where a pipe's text came from. With `< f.csv`, it's refused. Should README.md warn of this?
4. **A save replaces a read-only file, when run as root,** and leaves it read-only. Other users weren't tried. Should `chmod a-w` protect a scenario that's worth keeping?
5. **Closing the terminal during an edit leaves the saved table in the temporary folder, unmentioned.** So does SIGTERM. The work can be recovered, but the analyst isn't told. Should README.md say where to look?
6. **A comparison leaves out a change in "price without it".** Reprice S4 in the example to 10.05. The price without S2 goes from 10.04 to 10.05, but S2 isn't among the changes. Should it be?
7. **Two exports that each open can be refused when joined,** if they have both a byte-order mark and quoted headings. The second header gets "an unquoted cell contains a quote", with its line. Either feature alone is accepted, and NOTES.md says that the header may come again. Should this be accepted too?
8. **An id such as `=1+1` is saved as it is,** as reopening needs. A spreadsheet may run it as a formula, and saved books are meant to be sent to others. Should such ids be refused?
