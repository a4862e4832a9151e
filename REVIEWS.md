# Reviews

Both bugs below have since been fixed. So have the second review's point 1, and the first review's points 1 and 5. The other points stand.

## 2027-01-08, second review, at 0761069

One new bug, which needs a slow save. No wrong share was found. The first review, below, is of the same code, so its bug and its questions still stand. Unless they say otherwise, the cases start from a copy of the example, and all were seen in the built program.

### Bug: figures typed while a save waits are joined into one, and the rest land a row too high

**Input.** A colleague's save takes more than 3 seconds, as on a busy disk. This makes window A's first save take 4.5:

    strace -f -o /dev/null -e trace=fsync -e inject=fsync:delay_enter=4500000:when=1 tmp/main costs.json

Open window B as usual, and go to Repairs' own cost. In A, set Canteen's cost to 5. Straight away, type a column of figures in B: `70` Enter Down `80` Enter Down `90` Enter. That took under 2 seconds, while B's screen was frozen, so every key came before any error.

**The right answer.** Repairs, Computers and Building get 70, 80 and 90, as they do if A's save takes 2 seconds. Or else what wasn't saved is refused, by a message that stays. NOTES.md says "A change that can't be saved is refused", and README.md says "a change goes to the department that its author saw and leaves the other figures alone".

**What it did.** It saved **7 080.00** for Repairs, which nobody entered, and **90.00** for Computers, which was meant for Building. Building kept its 37 500.00. `Can't save costs.json: it's busy` showed for about a second, and then went by itself, leaving no message. `u` takes back only the 90.

### The first review's bug also affects spreadsheets

With its command and `when=2`, read in a CSV file that changes a cost, and press `y`. The screen says `Can't save` and "Nothing is saved yet", but the file has the change. Another `y` says "Nothing was saved, because a colleague has changed the table", though there's no colleague, and `u` says `Nothing to undo.` Likewise `p` and `e` say `Can't save` of a file that they did write.

### For the owner to decide

These could hurt a user, though no rule forbids them. The worst is first.

1. **Ending a figure with Down or Tab, as in a spreadsheet, joins it to the next.** On Canteen's cost, type `500` Down `600` Enter. The question shows `500600`, and 500 600.00 is saved. Should those keys accept the figure, or be refused?
2. **A unit that begins with a number makes a statement misread.** Vans cost 6 000 and serve in `100 km`. Foundry uses 5, and Stoves 15. Foundry's statement has `Vans: 5 100 km at 300.0000`, which reads as 5 100 km, beside the right charge of 1 500.00. Should such a unit be set apart?
3. **Pressing `y` twice skips the warning about a colleague's change.** A previews a file that has a new cost for Canteen, and Foundry's 212 000 as it stands. B sets Foundry to 220 000. A presses `y` twice, 30 ms apart. The second accepts the fresh preview before it can be read, and B's figure is back at 212 000.00. A is left with "The file's changes are saved." Should the fresh preview need another key?
4. **In a short window, a failed `p` says nothing.** Take one department, ten workshops, a window of 18 rows, and `--statements gone/st.txt`, where there's no such folder. After `s`, `p` and `y`, the screen is just as it was. With 19 rows it says `Can't save`. Should a message take room from the list?
5. **Two hard links to the table silently become two tables.** After `ln costs.json b.json`, a cost that's saved through either name is missing from the other. Should README.md warn of that?
6. **Many workshops are slow, and README.md gives times only for departments.** With 10 departments, the shares take 12 s for 500 workshops and 88 s for 1 000. Even with no departments, 1 000 take 76 s. Could a table be that large?

The limit that README.md gives for a file moved in the instant of a save is as it says. Moved while the new contents are being written, the change is refused. Moved just before they take its place, the file is made again.

### What else was tried, and held

- **Odd cents:** 1 393 random tables with tiny costs and many ties, compared with a search of every allowed rounding. Each odd cent went where NOTES.md says, in the written shares and the printed headlines. Names had quotes, commas, arrows and Chinese characters.
- **Typing ahead:** 400 random sessions of 25 steps, each sent in one burst, with edits, moves, removals, `u`, shares and CSV files. Each saved table agreed with a separate model.
- **Pastes:** figures with control characters, escape codes, no-break spaces or invisible characters were all refused.
- **CSV files:** tabs with quoted and blank cells, quoted decimal commas, row numbers after blank rows, two files joined, a `Total` row, swapped headings, and figures such as `2,12E+05` and `5 €`.
- **Files and the terminal:** a sync or a rename that fails early in `y`, `p` or `e`, a new table behind a broken link, a folder as the table, piped input and output, and Ctrl-C or a closed terminal in the middle of a figure.
- **Size:** the shares and statements took under 10 s for 60 departments with 200 workshops, 150 with 50, and a circle of 60.

Saving from two computers, and colleagues with separate accounts, weren't tried.

## 2027-01-08, at 9423b75

One bug, which needs a failing disk. No wrong share was found. The cases below start from a copy of the example, and were seen in the built program.

### Bug: a change is said not to be saved, though it was, and `u` can't take it back

**Input.** The disk reports an error at the very end of a save, once the file has been replaced. This makes that happen in the first save, and `when=4` in the second:

    strace -f -o /dev/null -e trace=fsync -e inject=fsync:error=EIO:when=2 tmp/main costs.json

**The right answer.** Either the change is refused and the file is as it was, or the user is told that it was or may have been made, and `u` takes it back. NOTES.md says "A change that can't be saved is refused", and the ticket says "If a change can't be taken back, say why and change nothing."

**What it did.** Each time it said `Can't save costs.json: the system reported an error`, and went on showing the old table.

- With `when=2`, remove Repairs. It's still on screen, but it and its column are gone from the file. `u` says `Nothing to undo.`, so the figures are lost.
- With `when=4`, set Foundry's cost to 220 000, and then Canteen's to 5. Press Escape at the error: the screen has 48 200.00, and the file has 5.00. Or press Enter to try again, which works, and then `u`. That puts *Foundry* back to 212 000.00, and Canteen keeps the 5.00.
- With `when=4`, set Canteen's cost to 50 000, and press `u`. Despite the error, the file is back at 48 200.00. Another `u` says that the cost "has been changed since", though nobody else has the file open.

### For the owner to decide

These follow the ticket or NOTES.md, but could hurt a user. The worst is first.

1. **Typing over a name can undo a figure unnoticed.** Set Canteen's cost to 50 000, go to its name, and type `Lunch club` without pressing Enter first, as you would on a figure. The `u` takes the cost back to 48 200.00, and the next letter clears the `Undone:` line. No message is left, and there's no redo. Should that line stay for longer?
2. **A colleague's slip blocks `u` for good, even once they've taken it back.** A removes Repairs. B removes Stoves and presses `u`, so the table is just as A left it. A's `u` is refused every time, with "Stoves was renamed or removed, and that name has been used again", and Repairs has to be retyped. A renaming that's taken back does the same. README.md called it proved that `u` works while the table is as the change left it, and now gives this exception. Should `u` work here?
3. **Leaving a unit as it's shown can overwrite a colleague's.** With both windows open, A changes Repairs to `days`, and enters 206 for Foundry. B, whose screen still has `hours`, presses Enter on that unit, and Enter again. Foundry now has 206 *hours*, and nobody is warned. The shares are the same, but the statements' unit is wrong. Should an answer that wasn't edited count as setting the cell?
4. **When two people enter the same figure, it counts as the first one's alone.** B sets Foundry's cost. Then A sets Canteen's to 50 000, and so does B, whose screen still has 48 200.00. B sees that cell change, but B's `u` takes back Foundry's cost. A's `u` removes the 50 000 that B entered too. Should B's answer count as a change?
5. **`(workshop)` is accepted as a unit.** Give it to Building, which then reads as a workshop, though it still passes its costs on. The file that `e` writes is refused by an empty table. Should that unit be refused?
6. **A long list of dead ends scrolls by Page Down, but not by Down or End,** and the dialog doesn't say so. With 40 of them, about half are in view.

Two limits that the owner has already accepted are as README.md says: a paste that comes as ordinary keys joins `100` and `200`, and a name such as `=1+1` is written as it is.

### What else was tried, and held

- **Shares:** 150 random tables of up to 12 rows, each in two orders, with ties, the largest figures, and names such as `Total`, `Own cost` and `a;b`. Each was read in from a CSV file, written out and read back. The 137 that had shares agreed with a separate exact solver, and the other 13 were refused as dead ends.
- **`u`:** 121 random changes taken straight back, four windows saving and undoing at once, and 100 kills around an undo.
- **Files:** a table that's cut short, emptied, replaced and put back while in use, or reached through a link. Slips in a file edited by hand. Writing over the table by another name, and statements sent to a pipe or a folder. CSV files that are cut short, or have repeated rows, bad quotes or doubtful figures.
- **Screens:** windows down to one character, a preview several screens long, and function keys.
- **Size:** 100 departments that all use each other, with 20 workshops, take 1.2 s for the shares and 2 s for the statements. 20 departments with 300 workshops take 4 s. The slowest was printing the statements for one chain of 100 departments, at 16 s.

Saving from two computers, and moving the file in the instant of a save, weren't tried.
