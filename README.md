# Departments Serving Each Other

This is a cost-sharing table for the terminal, made for a cooperative whose departments all charge one another. The canteen feeds the repair crew, the repair crew fixes the computers, and the computer staff support the canteen.

You enter what each department spent, and how much it used of the others. The program solves the circular charges exactly, and passes everything on to the workshops that sell goods. Each workshop gets a statement that traces its share back to the original spending.

## From figures to statements
Build the program, and start it on a copy of the example:

    stet build
    cp examples/cooperative.json tmp/costs.json
    tmp/main tmp/costs.json --statements tmp/statements.txt

**1. Enter the figures.** Each row is a department or a workshop. It has its own cost, and then its use of each department. Press Right twice, type `50000` and press Enter. That sets the canteen's cost, and saves it at once:

    Name       Serves in     Own cost  Canteen  Repairs  Computers  Building
                                    €    meals    hours      hours        m²
    Canteen    meals        50 000.00        ·        ·         60       180
    Repairs    hours        91 350.50      880        ·          ·       120
    Computers  hours        63 900.00      440    310.5          ·         ·
    Building   m²           37 500.00        ·        ·          ·         ·
    Foundry    (workshop)  212 000.00    3 300    1 650        240     1 400
    Bicycles   (workshop)  158 400.25    2 640      520        710       900
    Stoves     (workshop)   97 800.00        ·      430        190       650

**2. Press `s` for the shares.** They add up to the original costs, and each department's rate is listed below them:

    Workshop  Own cost €  Passed on €  Final share €
    Bicycles  158 400.25    94 615.07     253 015.32  ■■■■■
    Foundry   212 000.00   113 596.67     325 596.67  ■■■■■■
    Stoves     97 800.00    34 538.76     132 338.76  ■■■
    Total     468 200.25   242 750.50     710 950.75

**3. Press Down and Enter for the foundry's statement.** It begins like this:

    Foundry bears 325 596.67 € of the 710 950.75 € that was spent.

    What it used
      Its own costs                                                   212 000.00
      Building: 1 400 m² at 11.5385                                    16 153.85
      Canteen: 3 300 meals at 7.7097                                   25 441.99
      Computers: 240 hours at 64.9244                                  15 581.86
      Repairs: 1 650 hours at 34.1933                                  56 418.97
      Final share                                                     325 596.67

    Who first spent the money, and how it got here
      Foundry itself                                                  212 000.00
      Repairs, which spent 91 350.50                                   53 999.99
        Repairs → Foundry                                  51 787.78
        Repairs → Computers → Foundry                       1 949.10
        Repairs → Computers → Canteen → Foundry               221.49
        Repairs → Computers → Canteen → Repairs → … → Foundry  34.92

A circle makes the routes endless, so `…` stands for every way onward from there.

**4. Press `p` and then `y`** to write every workshop's statement to tmp/statements.txt. Without `--statements`, they go to statements.txt. Press `q` to quit.

To start a table of your own, name a file that doesn't exist, and your first change makes it. Add each department with `d`, giving it a name and a unit such as meals, and add each workshop with `w`. If a group of departments serves only itself, its costs never reach a workshop. The program names that group as a *dead end*, and issues no shares until you've fixed it.

## The keys
| Where | Key | What it does |
|-|-|-|
| Table | arrows, Tab, Shift-Tab, Home, End, Page Up, Page Down | move the cursor |
| | any character that isn't a shortcut | begin a new answer in the cell. For a figure, type `1250.75` or `1250,75` |
| | Enter | open the cell's question, with a name or a unit there to be amended |
| | `d`, `w` | add a department, or a workshop |
| | `<`, `>`, `x` | move the row up or down, or remove it |
| | `u` | take back the last change that was saved from this window |
| | `s` | show the shares, or else the dead ends that prevent them |
| | `i`, `e` | read figures from a CSV file, or write the table to one |
| Shares | Up, Down, Enter | open a workshop's statement |
| | Tab | go to the rates, to scroll them |
| Statement | Enter | follow a route that has `…` one stop further |
| Both | `p` | write all the statements to a file |
| | `e` | write the shares to a CSV file |
| | Escape | go back |
| All three | `q` | quit |

**A word that begins with a shortcut needs Enter first,** as `days` and `units` do. The shortcuts are `<`, `>` and the small letters `d`, `e`, `i`, `q`, `s`, `u`, `w` and `x`. Both `u` and `x` ask first: `y` goes ahead, Ctrl-C quits, and any other key only cancels.

In a cell's question, a key that moves the cursor accepts the answer as Enter does, and then moves. If you opened the question with Enter, then Left, Right, Home and End move within its text instead. An answer that's badly written moves nothing, and can be corrected in place. A workshop shows `(workshop)` in place of a unit, so no department can be given that unit.

Paste one cell at a time, into an open question. Line breaks and tabs at either end of a paste are dropped, and a paste that has one inside is refused.

## Spreadsheets
`i` reads a CSV file in UTF-8, with commas, semicolons or tabs between its cells. The headings are `Name`, then optionally `Serves in` and `Own cost`, and then any departments. Each later row is a department or a workshop. This file adds a nurse and a workshop to the example:

    Name;Serves in;Own cost;Nurse
    Nurse;visits;12000;
    "Moulds; Dies";(workshop);30000;30
    Foundry;;212000;90

Names, headings and `(workshop)` may be in any case. A new row needs `Serves in`, which is a unit or `(workshop)`. For a known row, leave that blank or give it just as the table has it. Figures are written as you'd type them, and **a blank one is zero.** Rows and columns that the file leaves out stay as they are, so the canteen can send just its own column.

A file with any problem is refused whole, and all of its problems are listed. A good one gets a preview, with the total cost, any dead end, the rows that are left out, the new rows and each changed figure. Up, Down, Page Up, Page Down, Home and End scroll either list. Escape drops the preview, and `y` saves it as one change.

`e` writes the table in the form that `i` reads. On the shares or a statement, it writes each workshop's own cost, its part of each department's cost and its final share. Both have semicolons and decimal commas. It asks before it replaces a file, and never replaces the table's own.

## Taking back a slip
`u` names the last change that was saved from this window, and `y` takes it back and saves that at once. A figure, a name or a unit gets its old value, a moved row goes back and an added row goes. A removed row returns with all of its figures, and others' use of it. A spreadsheet counts as one change.

An answer that's refused, cancelled or leaves the table as it was doesn't count as a change, and nor does looking at the shares or writing anything out.

## Working with colleagues
Colleagues on the same computer can have the file open together. Each change is made to what the file holds at that moment, so theirs are kept. If a colleague has changed the table since your preview of a CSV file, `y` saves nothing and shows the preview afresh.

`u` also keeps what colleagues have saved since. If that clashes with taking your change back, as when one has typed over your figure or entered one in your new row, `u` says why and changes nothing.

## When a save goes wrong
**A change can't be saved** if the file is busy or missing, the disk is failing or a colleague's change is in the way. The message then stays until Escape drops that change. Until then every other key but Ctrl-C does nothing, even one that you typed while the save was waiting. Only on a preview can `y` be tried again.

**If the table's file goes missing,** changes, `u`, shares, statements and CSV files are refused until it's back. There's no need to restart.

**If the disk reports an error once a file has its new contents,** the message says that the file was written, and stays until Escape too. That save counts like any other, and `u` takes it back, but it might not outlast a power cut. If the file can't be read back, or a colleague has already altered that change, the message says that there's no telling whether it was written.

## Limits
**Sharing the file**
- Work on one computer. Saving from two at once, as through a shared folder, can lose a change.
- Two hard links to the table become two tables.
- If the table's file is moved in the very instant of a save, it can be made again in its old place.
- If your screen is out of date, pressing Enter twice on a unit puts the old unit back over a colleague's.
- After a colleague's change, a quick second `y` accepts the fresh preview before you can read it.

**Typing and taking back**
- `y` answers `u` and `x` even in the middle of a word. So a word that begins with `xy` removes the row, and one that begins with `uy` takes back a change, unless you press Enter first.
- A terminal that sends a paste as ordinary keys can't be told from typing. There two cells may be joined, and a line break may act as Enter.
- `u` has one step, which is forgotten when you quit. A colleague's renaming or removal can block it for good, even if they took that back.

**Names and units**
- A unit that begins with a number misreads on a statement, as `5 100 km` does for 5 of `100 km`.
- An older table may have a department whose unit is `(workshop)`, and it gets no warning. Until you change that unit, the row looks like a workshop, and an empty table refuses the file that `e` writes of it.
- Names go into a CSV file as they are, so a spreadsheet may take one that begins with `=` for a formula.

**The screen**
- A very short window can hide the message of a failed `p`.
- A long list of dead ends scrolls by Page Down, but not by Down or End.

**Speed**
- Shares for 30 departments that all use each other appear at once. For 100 they take about a second, and for 200 about 15 seconds. The screen waits meanwhile, even for Ctrl-C.
- Many workshops are slow: 500 of them, with ten departments, take 12 to 14 seconds.
- For a CSV file of 100 departments and 20 workshops, the preview and the saving each take under a tenth of a second.

## What's proved
These hold for every answer that the program works out. Some rest on the checks in the next section. That it always gives an answer is only tested. The proofs also leave out reading what you enter, saving it, and putting the answers on the screen or in a file.

*Exact* means by this rule: a workshop keeps its own cost, and a service's cost ends where its users' costs do, in proportion to the use that was entered. It's proved that a table with no dead end can't have two such answers.

**Shares**
- The workshops' shares add up to the original costs, to the cent. So do the parts of each single cost.
- Listing the same departments in another order changes no share, and no part of one.
- Each workshop's part of each cost is less than a cent from exact, and its share is the sum of those parts.
- A workshop pays nothing toward a cost that never reaches it, such as another workshop's.

**Dead ends**
- The calculation refuses shares exactly when some group of departments serves only itself.
- The groups that are named are exactly those that serve only themselves and have no smaller such group inside them. The other departments whose costs never reach a workshop are listed as held up. That holds for a refusal, and for the warnings below the table.
- Each named group gets a sentence that has all of its names. Its other words are only tested.

**Statements,** however far their routes are followed
- A statement has two halves: what the workshop used, and who first spent the money. In each, the items add up to the last line, which is the workshop's share. The routes below an item add up to it.
- The first half has the workshop's own cost, and a line that names each service that it used. That line's amount is the use times the exact rate, to the nearest cent. The rates cover just each service's own cost and what it's charged.
- The line called Rounding is under a limit: one cent, plus half a cent for each service that was used.
- The second half names each department whose cost the workshop bears part of, with that part.
- A route's line names its stops. It begins where the money was spent, each stop used the one before, and it leads to this workshop. Its amount is less than a cent from exact.

**Rates**
- A rate that isn't zero is never rounded to zero. It's marked as too small to show if it's below 0.000000000001, and only then.
- Any other is the exact rate, rounded half up to between four and twelve decimals. Unless it's zero, it has at least five significant digits, or else all twelve decimals. That it has no more decimals than those need is only tested.

**Figures**
- A cost or a quantity that's accepted is in the changed table.

**Taking a change back**
- If nobody has changed the table since, taking a change back gives just the rows from before, in the same order and with the same figures. It can still be refused if the file can't be read or saved. A colleague's renaming or removal counts as a change even if they took it back.
- What colleagues have saved since is kept, but only part of that is proved: taking back a cost, a quantity, an added row or a spreadsheet keeps every cost and quantity that they changed.

**Spreadsheets**
- In the table that a preview offers, every row keeps its place, its name and its unit, and new rows come last.
- The preview's changes are just the figures that differ between the two tables, each with its old and its new value.
- The written shares have a row for each workshop and a column for each department, with the same parts and shares that the statements are made from. Every row adds up across, and every column adds up to its total.

## What's checked on every calculation
The solver and the search that places the odd cents aren't proved. It's proved that no shares are issued unless they pass these checks:

- The fractions and the rates fit their equations exactly. That those equations are the rules above is proved.
- Each workshop's share, as it's issued, is less than a cent from exact.

## What's only tested
**Shares and statements**
- A table with no dead end gets its shares and statements. Generated circles of up to 21 rows, with tiny, ordinary, huge and very uneven figures, are compared with an exact model. The built program is run on tables of 50, 70 and 120 rows.
- The right workshop gets each odd cent.
- A statement shows the right routes, and Enter takes one further.
- Numbers are written with the right digits. That includes a statement's headline, and the quantities, rates and costs within a line's words.
- The screens and the printed page show what was worked out. Tests read generated pages back, and compare their names and figures with the model.
- Shares and statements are worked out from what the file holds now.

**Typing and pasting**
- The keys that you type are read as the number that they mean.
- Each figure goes to its own cell, whichever keys lead from one to the next. Generated runs of typing are compared with a model.
- A word that doesn't begin with a shortcut changes only its own cell, and only `y` answers `u` or `x`.
- Pasting one cell is the same as typing it, and a paste of several is refused.
- `(workshop)` is refused as a unit.

**Spreadsheets**
- A CSV file is read, its problems are found, and its cells go to the right figures. Generated files are compared with typing the same cells.
- The preview has the right words, totals, dead ends and left-out rows, or says that nothing would change. `y` saves just what's on screen, or nothing if the table has changed.
- A CSV file is written with the right headings and digits, and a table reads back unchanged. The table's own file is never replaced.

**Taking a change back**
- `u` takes back the right change and names it, and the statements are then as before.
- After colleagues' changes, the old values return, a removed row goes to the right place, and `u` is refused where it has to be. Generated changes are compared with a model.
- `u` keeps colleagues' names, units, moves, new rows and removals, and the figures that nobody changed. It also keeps their figures when it takes back a name, a unit, a move or a removal.

**Saving**
- A change goes to the department that its author saw and leaves the other figures alone, even if their screen is out of date.
- A change or a spreadsheet is saved, or taken back, whole or not at all. Tests simulate crashes, power cuts, failing disks and colleagues who save at the same time.
- A change that's reported as not saved isn't in the file, and the same goes for `p` and `e`. Each file call of each kind of save is made to fail in turn.
- The message of a failed save stays until Escape, and other keys do nothing meanwhile.
- Shares, statements, CSV files and all changes are refused while the table's file is missing.
