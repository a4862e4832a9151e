# Notes

## Rules that always hold
1. **No cent is lost or made up.** The workshops' shares add up to the original costs, and so do the parts of each single cost.
2. **The order of the list changes nothing,** not even who bears an odd cent.
3. **No shares are issued while there's a dead end,** and each dead end is named. A table that has none always gets its shares.
4. **No workshop pays for another.** Its share, and its part of each cost, is less than a cent from the exact answer. So it pays nothing toward a cost that never reaches it.
5. **Statements and the written shares add up, and agree to the cent.** A statement's routes follow real use, and add up to the workshop's share. The written shares add up both across and down.
6. **A rate that isn't zero is never shown as zero.**
7. **Shares and statements are worked out only from what the file holds at that moment.**
8. **What's said of a save is true.** A figure that was accepted isn't lost, to a crash or to a colleague who has the same file open. If the disk reported an error in writing it, the message warns that a power cut could lose it. A change that's reported as not saved isn't in the file.
9. **What was meant for different cells never becomes one.** That goes for two valid figures that were typed, and for one paste of several figures or names.
10. **A spreadsheet is taken, and a change is taken back, whole or not at all,** even in a crash. A spreadsheet changes exactly what its preview showed.
11. **Writing the table out and reading it back changes nothing.**
12. **Nothing is ever written out over the table's own file.**
13. **A change that's taken straight back leaves the same rows,** in the same order, with the same figures and statements as before.

## Other rules
These are the ones that neither SPEC.md nor README.md gives.

### The table
- A workshop serves nobody. It has costs of its own and uses departments, but passes nothing on. To turn a department into a workshop, or back, remove it and add it again.
- A department counts its service in one unit. It may use itself, which changes no share or rate.
- No two names may differ only by case, and `(workshop)` is refused as a unit in any case. An older table that has that unit opens and can be changed, and `u` can bring the unit back.
- Amounts are in euros. Costs and quantities have at most two decimals, and go from zero to 92 233 720 368 547 758.07. After a refund, enter the net cost.
- The table cuts a long name or unit short, and the question for a cell has it in full. The shares, rates and statements wrap it. A figure is never broken across rows, and ends in `…` if the window is too narrow for it.

### Typing and pasting
- Only spaces may separate thousands, since a point and a comma are both decimal marks. So `1.000` is refused, as are `,5` and `-5`.
- On a workshop's unit, Enter does nothing. A word that's typed there opens a question that refuses it, so that its letters can't act as shortcuts.
- A paste's line breaks are all of Unicode's: LF, CR, VT, FF, NEL, and the line and paragraph separators. A refused paste leaves the question's text and cursor as they were. After `u` or `x`, a paste cancels, as a key would.

### Shares and statements
- A department that nobody uses is a dead end, even if it cost nothing.
- Odd cents go to the workshops whose exact totals have the largest remainders, as far as rule 4 allows. A tie goes to the earlier name, so renaming can move a cent.
- Names go by character code, in such a tie and in the list of shares. So `Zura` is before `altzairua` and `Área`.
- An exact rate of zero, or of one euro or more, is shown with four decimals. One in between has as many as reach its fifth significant digit, but twelve at most, and trailing zeros stay. One that's too small to show reads `<0.000000000001`.
- A statement has the line called Rounding only if its rounded charges miss the share, and it's the difference.
- A statement follows each cost until it has six routes or more, or the open ones have come full circle. A route that rounds to nothing is left out.
- `p` writes one text file, with a form feed between workshops, and only another `p` changes that file.
- On the shares or a statement, `p` and `e` work the shares out afresh, write those of every workshop, and return to their list.
- Enter on a share works the shares out afresh if the file has changed, and stays on their list if that workshop has gone. What's already on screen isn't worked out again, even while routes are followed.

### Saving, and colleagues
- Colleagues' changes appear when you next save a change, try to take one back, ask for shares, open or write statements, or read in or write out a CSV file. If two people set the same cell, the later one wins.
- A change is refused if a colleague has since renamed or removed a department that it names, changed the unit of its quantity, or taken its new name. The table is then shown afresh. A name that was already taken on screen is only badly written.
- The file counts the names that were given up, and `u` doesn't undo that count. So such a change is refused even if another department has the name now, or the row went and came back, unless the file was edited by hand.
- A file that isn't a valid table is never saved over.
- Once the table's file has been read or saved, what's refused while it's missing gets a message that names it. Nothing is written, and the table stays on screen. The question for `i` or `e` says so as it opens, and refuses any answer.
- A message stays until Escape for a move, a removal or `u` that can't be saved, just as for an answer. So does one for `p` or `e` on a full, busy or failing disk. A file's name that leads nowhere, or that may not be written, is only badly written: its question says so, or else a line that goes at the next key.
- A preview that can't be saved stays open behind the message, and Escape drops both.
- An answer that's written despite a disk error moves the cursor as usual. If there's no telling whether it was written, the cursor stays, and `u` offers that change, but is refused if the file doesn't have it. Either way, a preview closes.

### Taking a change back
- The old value is the one that the file held when the change was saved, even if the screen was out of date. An answer that the file held already isn't a change.
- By rule 8, `u` is refused if a colleague has since changed a figure that it would set, or given a figure or another unit to a row that it would remove. That includes others' use of that row. A figure that was typed again as it was, or changed and changed back, counts as unchanged.
- `u` is also refused if a colleague has renamed or removed a row that it needs, changed the unit of a quantity that it would set, or taken the name that it would bring back.
- A unit isn't taken back if a colleague has changed it again, entered a quantity in it, or renamed a row that has one. A move isn't if its two rows no longer lie as it left them, relative to each other.
- After a refusal, `u` can be tried again, until this window saves another change.
- If colleagues have changed the list, a removed row returns below the row that was above it. Failing that, it goes above the row that was below it, or else as near to its old number as it can. The top row returns to the top.

### CSV files
- A file's name is taken as it's typed, from the folder that the program was started in, and may lead anywhere. Nothing is added to it, and `~` isn't expanded. A folder, a pipe, a device or a broken link is refused. An empty name closes the question.
- The headings are the first row that isn't blank. Row numbers count blank rows, and not the line breaks in a quoted cell.
- `Serves in` and `Own cost` are known by their places. Further right, those words are a department's name. A blank heading is refused.
- Under `Serves in`, any word but `(workshop)` is a unit. By rule 11, an older table's department that has that very unit stays a department when its own row is read.
- In a row that has too many or too few cells, the figures aren't checked, since they may be in the wrong columns.
- Problems go by row. The preview's changes go by the table's order, and a new row's figures are changes from zero.
- Any difference in the table since the preview stops `y`, even in a row that the file leaves out. The fresh preview comes from the CSV file as it was first read.
- In the written shares, a part that's zero is `0,00`.
