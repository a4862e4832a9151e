# Reviews

## 2027-01-08, at 9423b75

One bug, which needs a failing disk. No wrong share was found. The cases below start from a copy of the example, and were seen in the built program.

### Bug: a change is said not to be saved, though it was, and `u` can't take it back

**Input.** The disk reports an error at the very end of a save, once the file has been replaced. This makes that happen in the first save, and `when=4` in the second:

    strace -f -o /dev/null -e trace=fsync -e inject=fsync:error=EIO:when=2 tmp/main costs.json

**The right answer.** Either the change is refused and the file is as it was, or the user is told that it was or may have been made, and `u` takes it back. NOTES.md says "A change that can't be saved is refused", and the ticket says "If a change can't be taken back, say why and change nothing."

**What it did.** Each time it said `Can't save costs.json: the system reported an error`, and went on showing the old table.

- With `when=2`, remove Repairs. It's still on screen, but it and its column are gone from the file. `u` says `Nothing to undo.`, so the figures are lost.
- With `when=4`, set Foundry's cost to 220 000, and then Canteen's to 5. Press Escape at the error: the screen has 48 200.00, and the file has 5.00. Or press Enter to try again, which works, and then `u`. That puts *Foundry* back to 212 000.00, and Canteen keeps the 5.00.
- With `when=4`, set Canteen's cost to 50 000, and press `u`. Despite the error, the file is back at 48 200.00. Another `u` says that the cost "has been changed since", though nobody else has the file open.

### For the owner to decide

These follow the ticket or NOTES.md, but could hurt a user. The worst is first.

1. **Typing over a name can undo a figure unnoticed.** Set Canteen's cost to 50 000, go to its name, and type `Lunch club` without pressing Enter first, as you would on a figure. The `u` takes the cost back to 48 200.00, and the next letter clears the `Undone:` line. No message is left, and there's no redo. Should that line stay for longer?
2. **A colleague's slip blocks `u` for good, even once they've taken it back.** A removes Repairs. B removes Stoves and presses `u`, so the table is just as A left it. A's `u` is refused every time, with "Stoves was renamed or removed, and that name has been used again", and Repairs has to be retyped. A renaming that's taken back does the same. README.md called it proved that `u` works while the table is as the change left it, and now gives this exception. Should `u` work here?
3. **Leaving a unit as it's shown can overwrite a colleague's.** With both windows open, A changes Repairs to `days`, and enters 206 for Foundry. B, whose screen still has `hours`, presses Enter on that unit, and Enter again. Foundry now has 206 *hours*, and nobody is warned. The shares are the same, but the statements' unit is wrong. Should an answer that wasn't edited count as setting the cell?
4. **When two people enter the same figure, it counts as the first one's alone.** B sets Foundry's cost. Then A sets Canteen's to 50 000, and so does B, whose screen still has 48 200.00. B sees that cell change, but B's `u` takes back Foundry's cost. A's `u` removes the 50 000 that B entered too. Should B's answer count as a change?
5. **`(workshop)` is accepted as a unit.** Give it to Building, which then reads as a workshop, though it still passes its costs on. The file that `e` writes is refused by an empty table. Should that unit be refused?
6. **A long list of dead ends scrolls by Page Down, but not by Down or End,** and the dialog doesn't say so. With 40 of them, about half are in view.

Two limits that the owner has already accepted are as README.md says: a paste that comes as ordinary keys joins `100` and `200`, and a name such as `=1+1` is written as it is.

### What else was tried, and held

- **Shares:** 150 random tables of up to 12 rows, each in two orders, with ties, the largest figures, and names such as `Total`, `Own cost` and `a;b`. Each was read in from a CSV file, written out and read back. The 137 that had shares agreed with a separate exact solver, and the other 13 were refused as dead ends.
- **`u`:** 121 random changes taken straight back, four windows saving and undoing at once, and 100 kills around an undo.
- **Files:** a table that's cut short, emptied, replaced and put back while in use, or reached through a link. Slips in a file edited by hand. Writing over the table by another name, and statements sent to a pipe or a folder. CSV files that are cut short, or have repeated rows, bad quotes or doubtful figures.
- **Screens:** windows down to one character, a preview several screens long, and function keys.
- **Size:** 100 departments that all use each other, with 20 workshops, take 1.2 s for the shares and 2 s for the statements. 20 departments with 300 workshops take 4 s. The slowest was printing the statements for one chain of 100 departments, at 16 s.

Saving from two computers, and moving the file in the instant of a save, weren't tried.
