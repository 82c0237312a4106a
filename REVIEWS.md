# Reviews

## 2027-01-07, of a3ad4c8
**No bug found.**

### What was tried
All of it ran through the built program.
- 1,500 generated sessions of three books each, against a new brute-force model: prices, fills, pivotal orders, market orders, collars, eight ticks, ties, and commas and quotes in symbols and ids. Each saved file was compared byte for byte, and the last one, if it had orders, was reopened.
- Odd files and options: byte-order marks, joined and doubled files, stray quotes, a file cut short, a pipe as FILE, malformed times and prices, and the largest shares, limits and ticks.
- `--save` to folders, links, pipes, devices, odd names and FILE under other names. Also a folder or link that's replaced during an edit, a limit on the file's size, and 30 pairs of runs that shared a PATH and were killed. No book was left half written, and no failed save went unmentioned.
- Editors that fail, don't wait, remove or empty the table, or save CR LF, a byte-order mark or Latin-1. Ctrl-C and Ctrl-D at a terminal, and a closed or full standard error.
- Speed is as README.md says: 0.7 s for 100,000 orders and about 8 s for a million, even if they all tie.

### For the owner to decide
Each of these follows the ticket or NOTES.md, or falls in a gap that they leave, but could hurt a user. The worst are first.

1. **A saved scenario is easily replaced by the original book.** Delete S2 in `pivotal examples/orders.csv ACME -r 10 --save s.csv`, and quit. Running that command again puts the original in s.csv at once, even if it then stops with code 2 because no editor is set. So does answering `r` and closing the editor. The ticket asks for this, but repeating yesterday's command is a natural way to try to resume. Should the old file be kept as a backup?
2. **A joined file's orders can be left out or misread without a warning,** if its header both moves the columns and renames one. This gives "no opening price" and code 0 for `A -r 10`, though the two orders match:

       symbol,id,side,shares,limit,time
       A,b,buy,100,10.00,09:00
       id,symbol,side,shares,price,time
       s,A,sell,100,10.00,09:01

   With `limit` for `price`, it's refused. After `symbol,id,side,price,qty,time`, a sell of 100 at 10 is read as 10 at 100. Should a row with most of the headings be refused too?
3. **A symbol in another case, or with a look-alike letter, is another stock.** Change S2's symbol in the example to `acme`, or spell it with a Cyrillic А, and ACME opens at 10.04 and not 10.02, with no warning. Should that be a mistake, as stray spaces are?
4. **Quitting after a table with a mistake loses that whole edit,** also with `--save`. Delete S2, mistype one side and quit: the code is 1, PATH has the earlier book and no draft is kept. Should it be kept, as a failed editor's is?
5. **An editor that doesn't wait gives "No changes".** What it saves later never reaches a report or PATH, and the code is that of a success. Should an untouched table get a warning, now that the analyst may count on `--save`?
6. **A file that's cut short in its last cell can be accepted.** With `limit` as the last column, a final `10.04` cut to `10` moved the price from 10.04 to 10.00. Should a missing final line end get a warning?
7. **`--save r.txt > r.txt`, or `| tee r.txt`, loses the report.** The book replaces it, with no warning. Should that be refused?
8. **FILE can't be opened through a link that leads out of the temporary folder.** It exits with 2, with "access is denied" and advice to edit package.stet. Nor can the editor open if TMPDIR is such a link. NOTES.md gives this limit only for PATH. Is it wanted for these too?
9. **A saved book that's reopened can't be saved under its own name.** This is the open question in NOTES.md. It's refused clearly, and nothing is lost.
