# Departments Serving Each Other

A cost-sharing table for the terminal. The canteen feeds the repair crew, the repair crew fixes the computers, and the computer staff support the canteen. Enter what each department spent and how much it used of the others. The program solves the circular charges exactly, passes everything on to the workshops that sell goods, and gives each workshop a statement that traces its share back to the original spending.

## Running it

    stet build
    cp examples/cooperative.json tmp/costs.json
    tmp/main tmp/costs.json

Name a file that doesn't exist to start an empty table. Each change is saved as you make it, and the first one makes the file. If the file then goes missing, changes, `u`, shares, statements and CSV files are refused until it's back. There's no need to restart. Only a file that's moved in the very instant of a save can still be made again.

Colleagues on the same computer can have the file open together. **Work on one computer:** saving from two at once, as through a shared folder, can lose a change.

Each row is a department or a workshop. After its own cost, there's a column for its use of each department. A workshop is added with `w`, and shows `(workshop)` in place of a unit, so no department can be given that unit.

| Where | Key | What it does |
|-|-|-|
| Table | arrows, Tab, Shift-Tab, Home, End, Page Up, Page Down | move the cursor |
| | any character that isn't a shortcut | begin a new answer in the cell. For a figure, type `1250.75` or `1250,75` |
| | Enter | open the cell's question, with a name or a unit there to be amended |
| | `d`, `w` | add a department, or a workshop |
| | `<`, `>`, `x` | move the row up or down, or remove it |
| | `u` | take back the last change that was saved from this window |
| | `s` | show the shares, or else the dead ends that prevent them |
| | `i`, `e` | read figures from a CSV file, or write the table to one |
| Shares | Up, Down, Enter | open a workshop's statement |
| | Tab | go to the rates, to scroll them |
| Statement | Enter | follow a route that has `…` one stop further |
| Both | `p` | write all the statements to statements.txt, or to the file given by `--statements FILE` |
| | `e` | write the shares to a CSV file |
| | Escape | go back |
| All three | `q` | quit |

**A word that begins with a shortcut needs Enter first,** as `days` and `units` do. The shortcuts are `<`, `>` and the small letters `d`, `e`, `i`, `q`, `s`, `u`, `w` and `x`. Both `u` and `x` ask first: `y` goes ahead, Ctrl-C quits, and any other key only cancels.

In a cell's question, a key that moves the cursor accepts the answer as Enter does, and then moves. A refused answer moves nothing. If you opened the question with Enter, then Left, Right, Home and End move within its text instead.

If a change can't be saved, because of a busy or missing file, a failing disk or a colleague's change, the message stays until Escape drops that change. Until then every other key but Ctrl-C does nothing, even one that you typed while the save was waiting. An answer that's only badly written can be corrected in place, and `y` on a preview can be tried again.

If the disk reports an error once a file has its new contents, the message says that the file was written, and stays until Escape too. That save counts like any other, and `u` takes it back, but it might not outlast a power cut. If the file can't be read back, or a colleague has already altered that change, the message says that there's no telling whether it was written.

Paste one cell at a time, into an open question. Line breaks and tabs at either end of a paste are dropped, and a paste that has one inside is refused. A terminal that sends a paste as ordinary keys can't be told from typing, so there two cells may still be joined, and a line break may act as Enter.

In the example, `s`, Down and Enter open the foundry's statement, which has these lines:

    Repairs, which spent 91 350.50                                   53 999.99
      Repairs → Foundry                                  51 787.78
      Repairs → Computers → Foundry                       1 949.10
      Repairs → Computers → Canteen → Foundry               221.49
      Repairs → Computers → Canteen → Repairs → … → Foundry  34.92

A circle makes the routes endless, so `…` stands for every way onward from there.

Shares for 30 departments that all use each other appear at once. For 100 they take about a second, and for 200 about 15 seconds, during which the screen waits, even for Ctrl-C.

## Taking back a slip
`u` names the last change that was saved from this window, and `y` takes it back and saves that at once. A figure, a name or a unit gets its old value, a moved row goes back and an added row goes. A removed row returns with all of its figures, and others' use of it. A spreadsheet counts as one change.

There's one step, which is forgotten when you quit. An answer that's refused, cancelled or leaves the table as it was doesn't count, and nor does looking at the shares or writing anything out.

What colleagues have saved since is kept. If that clashes with taking your change back, as when one has typed over your figure or entered one in your new row, `u` says why and changes nothing.

## Spreadsheets
`i` reads a CSV file in UTF-8, with commas, semicolons or tabs between its cells. The headings are `Name`, then optionally `Serves in` and `Own cost`, and then any departments. Each later row is a department or a workshop:

    Name;Serves in;Own cost;Nurse
    Nurse;visits;12000;
    "Moulds; Dies";(workshop);30000;30
    Foundry;;212000;90

Names, headings and `(workshop)` may be in any case. A new row needs `Serves in`, which is a unit or `(workshop)`. For a known row, leave that blank or give it just as the table has it. Figures are written as you'd type them, and **a blank one is zero.** Rows and columns that the file leaves out stay as they are, so the canteen can send just its own column.

A file with any problem is refused whole, and all of its problems are listed. A good one gets a preview, with the total cost, any dead end, the rows that are left out, the new rows and each changed figure. Up, Down, Page Up, Page Down, Home and End scroll either list. Escape drops the preview, and `y` saves it as one change. If a colleague has changed the table meanwhile, `y` saves nothing and shows it afresh.

`e` writes the table in the form that `i` reads. On the shares or a statement, it writes each workshop's own cost, its part of each department's cost and its final share. Both have semicolons and decimal commas. It asks before it replaces a file, and never replaces the table's own. Names are written as they are, so a spreadsheet may take one that begins with `=` for a formula.

The preview and the saving of 100 departments and 20 workshops each take under a tenth of a second.

## What's proved
These hold for every answer that the program works out. Some rest on the checks in the next section. That it always gives an answer is only tested. The proofs also leave out reading what you enter, saving it, and putting the answers on the screen or in a file.

*Exact* means by this rule: a workshop keeps its own cost, and a service's cost ends where its users' costs do, in proportion to the use that was entered. It's proved that a table with no dead end can't have two such answers.

**Shares**
- The workshops' shares add up to the original costs, to the cent. So do the parts of each single cost.
- Listing the same departments in another order changes no share, and no part of one.
- Each workshop's part of each cost is less than a cent from exact, and its share is the sum of those parts.
- A workshop pays nothing toward a cost that never reaches it, such as another workshop's.

**Dead ends**
- The calculation refuses shares exactly when some group of departments serves only itself.
- The groups that are named are exactly those that serve only themselves and have no smaller such group inside them. The other departments whose costs never reach a workshop are listed as held up. That holds for a refusal, and for the warnings below the table.
- Each named group gets a sentence that has all of its names. Its other words are only tested.

**Statements,** however far their routes are followed
- A statement has two halves: what the workshop used, and who first spent the money. In each, the items add up to the last line, which is the workshop's share. The routes below an item add up to it.
- The first half has the workshop's own cost, and a line that names each service that it used. That line's amount is the use times the exact rate, to the nearest cent. The rates cover just each service's own cost and what it's charged.
- The line called Rounding is under a limit: one cent, plus half a cent for each service that was used.
- The second half names each department whose cost the workshop bears part of, with that part.
- A route's line names its stops. It begins where the money was spent, each stop used the one before, and it leads to this workshop. Its amount is less than a cent from exact.

**Rates**
- A rate that isn't zero is never rounded to zero. It's marked as too small to show if it's below 0.000000000001, and only then.
- Any other is the exact rate, rounded half up to between four and twelve decimals. Unless it's zero, it has at least five significant digits, or else all twelve decimals. That it has no more decimals than those need is only tested.

**Figures**
- A cost or a quantity that's accepted is in the changed table.

**Taking a change back**
- If nobody has changed the table since, taking a change back gives just the rows from before, in the same order and with the same figures. It can still be refused if the file can't be read or saved. A colleague's renaming or removal counts as a change even if they took it back, and can block `u` for good.
- What colleagues have saved since is kept, but only part of that is proved: taking back a cost, a quantity, an added row or a spreadsheet keeps every cost and quantity that they changed.

**Spreadsheets**
- In the table that a preview offers, every row keeps its place, its name and its unit, and new rows come last.
- The preview's changes are just the figures that differ between the two tables, each with its old and its new value.
- The written shares have a row for each workshop and a column for each department, with the same parts and shares that the statements are made from. Every row adds up across, and every column adds up to its total.

## What's checked on every calculation
The solver and the search that places the odd cents aren't proved. It's proved that no shares are issued unless they pass these checks:

- The fractions and the rates fit their equations exactly. That those equations are the rules above is proved.
- Each workshop's share, as it's issued, is less than a cent from exact.

## What's only tested
- That a table with no dead end gets its shares and statements. Generated circles of up to 21 rows, with tiny, ordinary, huge and very uneven figures, are compared with an exact model. The built program is run on tables of 50, 70 and 120 rows.
- Which workshop gets an odd cent.
- Which routes a statement shows, and that Enter takes one further.
- Reading the keys that are typed as a number, and writing numbers as digits. That includes a statement's headline, and the quantities, rates and costs within a line's words.
- That each figure goes to its own cell, whichever keys lead from one to the next. Generated runs of typing are compared with a model.
- That a word which doesn't begin with a shortcut changes only its own cell, and that only `y` answers `u` or `x`.
- That the message of a failed save stays until Escape, and that other keys do nothing meanwhile.
- That pasting one cell is the same as typing it, and that a paste of several is refused.
- The screens and the printed page. Tests read generated pages back, and compare their names and figures with the model.
- That a change goes to the department that its author saw and leaves the other figures alone, even if their screen is out of date.
- That shares and statements are worked out from what the file holds now, and that they, CSV files and all changes are refused while it's missing.
- That `(workshop)` is refused as a unit.
- Reading a CSV file, finding its problems, and that its cells go to the right figures. Generated files are compared with typing the same cells.
- The preview's words, totals, dead ends and left-out rows, and the message that nothing would change. That `y` saves just what's on screen, or nothing if the table has changed.
- Writing CSV files: their headings and digits, that a table reads back unchanged, and that the table's own file is never replaced.
- Which change `u` takes back, its words, and that the statements are then as before.
- The rest of what `u` does after colleagues' changes: that the old values return, where a removed row goes, and when it's refused. That it keeps their names, units, moves, new rows and removals, and the figures that nobody changed. That it keeps their figures when it takes back a name, a unit, a move or a removal. Generated changes are compared with a model.
- Saving a change or a whole spreadsheet, or taking one back, with simulated crashes, power cuts, failing disks and colleagues who save at the same time.
- That a change which is reported as not saved isn't in the file, and likewise for `p` and `e`. Each file call of each kind of save is made to fail in turn.
