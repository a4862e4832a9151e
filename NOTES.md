# Notes

## Open questions
- **Can a workshop serve others?** Taken as no. A workshop has costs of its own and uses departments, but passes nothing on.
- **Is a department that nobody uses a dead end, even if it cost nothing?** Taken as yes, since its figures are probably missing.
- **Can a cost be negative, as after a refund?** Taken as no. Enter the net cost.

## Rules that always hold
1. **No cent is lost or made up.** The workshops' shares add up to the original costs, and so do the parts of each single cost.
2. **The order of the list changes nothing,** not even who bears an odd cent.
3. **No shares are issued while there's a dead end,** and each dead end is named. A table that has none always gets its shares.
4. **No workshop pays for another.** Its share, and its part of each cost, is less than a cent from the exact answer. So it pays nothing toward a cost that never reaches it.
5. **A statement adds up.** Its routes follow real use, and add up to the workshop's share.
6. **A figure that was accepted isn't lost,** to a crash or to a colleague who has the same file open.
