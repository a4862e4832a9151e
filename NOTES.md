# Notes

## Rules that always hold
1. **No cent is lost or made up.** The workshops' shares add up to the original costs, and so do the parts of each single cost.
2. **The order of the list changes nothing,** not even who bears an odd cent.
3. **No shares are issued while there's a dead end,** and each dead end is named. A table that has none always gets its shares.
4. **No workshop pays for another.** Its share, and its part of each cost, is less than a cent from the exact answer. So it pays nothing toward a cost that never reaches it.
5. **A statement adds up.** Its routes follow real use, and add up to the workshop's share.
6. **A figure that was accepted isn't lost,** to a crash or to a colleague who has the same file open. If the disk reported an error in writing it, the message warns that a power cut could lose it.
7. **Shares and statements are worked out only from what the file holds at that moment.**
8. **One paste of several cells never becomes one figure or one name.**
9. **A rate that isn't zero is never shown as zero.**
10. **A spreadsheet is taken whole or not at all,** even in a crash, and changes exactly what its preview showed.
11. **Writing the table out and reading it back changes nothing.**
12. **The written shares agree with the statements to the cent,** and add up both across and down.
13. **Nothing is ever written out over the table's own file.**
14. **A change that's taken straight back leaves the same rows,** in the same order, with the same figures and statements as before.
15. **A change is taken back whole or not at all,** even in a crash.
16. **Two valid figures that were typed for different cells never become one.**
17. **A change that's reported as not saved isn't in the file.**

## Other rules
- A workshop serves nobody. It has costs of its own and uses departments, but passes nothing on.
- A department that nobody uses is a dead end, even if it cost nothing.
- A cost can't be negative. After a refund, enter the net cost.
- Names go by character code, so `Zura` is before `altzairua` and `Área`, in the list of shares and in a tie over a cent.
- Amounts are in euros. Costs and quantities have at most two decimals, and go up to 92 233 720 368 547 758.07.
- A point and a comma are both decimal marks, and only spaces may separate thousands. So `1.000` is refused, as are `,5` and `-5`.
- `y` answers `u` and `x`, even as the second letter of a word that was typed without Enter first.
- A paste counts only once its question is open. After `u` or `x`, it cancels, as a key would.
- A workshop has no unit. Enter on that cell does nothing, and a word that's typed there opens a question that refuses it, so that its letters can't act as shortcuts.
- A paste's line breaks are all of Unicode's: LF, CR, VT, FF, NEL, and the line and paragraph separators. A refused paste leaves the question's text and cursor as they were.
- A department counts its service in one unit. It may use itself, which changes no share or rate.
- `(workshop)` is refused as a unit, in any case. A table that has that unit already opens with no warning and can be changed, and `u` can bring the unit back.
- No two names may differ only by case. To turn a department into a workshop, or back, remove it and add it again.
- The table cuts a long name or unit short, and the question for a cell has it in full. The shares, rates and statements wrap it. A figure is never broken across rows, and ends in `…` if the window is too narrow for it.
- The dead ends that are named are the smallest groups that serve only themselves. Departments whose costs all end in those are listed as held up.
- Odd cents go to the workshops whose exact totals have the largest remainders, as far as rule 4 allows. A tie goes to the earlier name, so renaming can move a cent.
- An exact rate of zero, or of one euro or more, is shown with four decimals. One in between has as many as reach its fifth significant digit, but twelve at most. The last is rounded half up, and trailing zeros stay. One above zero and below 0.000000000001 reads `<0.000000000001`.
- A charge is worked out from the exact rate, and not the decimals that are shown. If the rounded charges miss the share, the statement has a line for the difference, called Rounding.
- A statement follows each cost until it has six routes or more, or the open ones have come full circle. A route that rounds to nothing is left out.
- The statements go into one text file, with a form feed between workshops. It stays as it was written until `p` replaces it. `p` works the shares out afresh, and returns to their list.
- A change that can't be saved is refused, by a message that stays until Escape. That goes for a move, a removal and `u` as well as for an answer. A file that isn't a valid table is never saved over.
- A name that's taken on screen is badly written, and can be corrected. One that a colleague has taken since is a colleague's change.
- If `p` or `e` meets a full, busy or failing disk, that message stays until Escape too. A file's name that leads nowhere, or that may not be written, is only badly written.
- An answer that's written despite a disk error moves the cursor as usual. If there's no telling whether it was written, the cursor stays, a preview closes, and `u` offers that change, but is refused if the file doesn't have it.
- Once the file has been read or saved, every change, taking one back, the shares, the statements, reading in and writing out are refused while it's missing, by a message that names it. Nothing is written, and the table stays on screen.
- Enter on a share works the shares out afresh if the file has changed, and stays on their list if that workshop has gone. Shares or a statement that are already on screen stay as they were, also while routes are followed.
- Colleagues' changes appear when you next save a change, try to take one back, ask for shares, open or write statements, or read in or write out a CSV file. If two people set the same cell, the later one wins.
- A change is refused if a colleague has since renamed or removed a department that it names, or changed the unit of its quantity. The table is then shown afresh. The file counts the names that were given up, so this holds even if another department has the name now, unless the file was edited by hand.

## Other rules for taking a change back
- The old value is the one that the file held when the change was saved, even if the screen was out of date. An answer that the file held already isn't a change.
- Colleagues' later changes are kept. By rule 6, `u` is refused if a colleague has since changed a figure that it would set, or given a figure or another unit to a row that it would remove. That includes others' use of that row.
- `u` is also refused if a colleague has renamed or removed a row that it needs, changed the unit of a quantity that it would set, or taken the name that it would bring back.
- A unit isn't taken back if a colleague has changed it again, entered a quantity in it, or renamed a row that has one. A move isn't if its two rows no longer lie as it left them, relative to each other.
- A figure that a colleague typed again as it was, or changed and changed back, counts as unchanged.
- After a refusal, `u` can be tried again, until this window saves another change.
- If colleagues have changed the list, a removed row returns below the row that was above it. Failing that, it goes above the row that was below it, or else as near to its old number as it can. The top row returns to the top.
- Taking a change back doesn't undo the count of names that were given up. So a colleague's change to a row that went and came back is refused once, and their table is shown afresh.

## Other rules for CSV files
- A file's name is taken as it's typed, from the folder that the program was started in, and may lead anywhere. Nothing is added to it, and `~` isn't expanded. A folder, a pipe, a device or a broken link is refused. An empty name closes the question.
- While the table's file is missing, the question for `i` or `e` says so as it opens, and refuses any answer.
- The headings are the first row that isn't blank. Row numbers count blank rows, and not the line breaks in a quoted cell.
- `Serves in` and `Own cost` are known by their places. Further right, those words are a department's name. A blank heading is refused.
- Under `Serves in`, any word but `(workshop)`, in any case, is a unit, as the preview shows. By rule 11, a known department that has that very unit may give it just as the table has it, and stays a department.
- In a row that has too many or too few cells, the figures aren't checked, since they may be in the wrong columns.
- Problems go by row. The preview's changes go by the table's order, and a new row's figures are changes from zero.
- Any difference in the table since the preview stops `y`, even in a row that the file leaves out. The fresh preview comes from the CSV file as it was first read.
- If `y` can't save, the preview stays open behind the message. `y` tries again, and Escape drops both.
- `e` on a statement writes the shares of all the workshops, and returns to their list. A part that's zero is written `0,00`.
