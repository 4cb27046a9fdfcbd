# Notes

## Open questions
None.

## What must always hold
1. The rules and exceptions together give the table's outcome for every legal position, and `probe` never refuses one.
2. An illegal position never costs an exception. With `--symmetry`, positions that are copies of one another cost one at most, which is for their standard form.
3. Every rule saves more bytes than it takes: without it, the file would be larger.
4. The file that's written is the smallest of those that were tried within the limit on rules.
5. A rule means what it says: someone who finds a position's standard form and follows the printed list gets the program's answer.
6. If `check` says that all positions agree, `probe` prints the table's outcome for every legal one, whichever table the file came from.
7. A `probe` that's refused prints nothing on standard output.
8. `shrink` says that its limit on rules held it back exactly when the file that it wrote has an exception and a list in its summary, winner or not, has as many rules as the limit allows. The line's numbers agree with the summary, and it never goes to standard output.
9. A damaged table or rules file is refused, and never crashes the command.
10. Old rules files still open.
11. The chase game's table has each position's outcome under best play.

## Other rules that a user would notice
**Tables**
- Names of sides, pieces and outcomes are ASCII letters, digits and `_`, and no piece is named `goal`. An outcome's symbol is any printable ASCII character but `-`, so there are at most 93 outcomes.
- A board has at least two squares. Columns after z are aa, ab and so on.
- A table is held in memory. One of over 2^48 positions is refused, and a smaller one that doesn't fit ends the command with 102, or by the system's own killer.

**Files**
- An output file is replaced whole or not at all, and is refused if it's the command's input.
- A rules file is damaged if it records a motion that its board doesn't allow, a piece that it lacks, or some motions without all that they combine into, or if it has an exception for a position that isn't a standard form.

**The chase game**
- The hare hops one square in any of eight directions, and escapes when it lands on a goal. On the hounds' turn, they catch it if one of them sees it along a row or a column, with no wall between. Otherwise one hound has to step one square along a row or a column. Nobody enters a wall or a taken square, and no hound enters a goal. A side that can't move loses, and endless play is a draw.
- A position is illegal if a piece is on a wall or another piece, a hound is on a goal, or the hare is on a goal on its own turn. Hounds count as different pieces, so each arrangement is in the table once for each order of them.

**`shrink`**
- The same table and options always give the same rules file.
- The lists in the summary differ in the outcome that ends them, and in their breadth, which is how much they favor a rule that covers many positions.
- A game whose outcome follows from the turn and one pair's `color` takes no more bytes than those two rules of parity do. Each line of the summary is for the better of the list that was grown and the one that began from such rules. If the limit is too low for them all, the ones that put most positions right are tried.
- The line about the limit follows the summary, and isn't an error. It reads "4 of 4 lists reached the limit of 100 rules, so a higher --max-rules may give a smaller file". Only the numbers and the limit's noun change: "0 rules", "1 rule", "1,000 rules". A run that fails doesn't print it.

**Symmetry**
- A board allows a motion only if it has the shape for it, and the motion takes walls to walls and goals to goals. A board of one row has only `left_right`, and one of one column only `top_bottom`.
- A motion or a swap is a symmetry if it takes every position to one with the same outcome, or the same `-`. The side to move never changes.
- The line of symmetries names the motions and then the groups. `shrink` begins its summary with it, and `show` prints it between the board and the rules. If it's `symmetries none`, the file is the same as without the option, and `show` has no such line.
- `probe` gives the standard form's reason. If that's another position, a third line names it, as in `as hounds b2 f3 h5`. `show --exceptions` lists only the stored exceptions.

**Slips**
- `probe` refuses one with exit code 2 and one line, such as `endrules: hare is on the wall at d6` or `endrules: hare and hound are both on c3`. An unknown side, the wrong number of squares or a square that the board lacks is reported first. A goal is an ordinary square.
- The line names the first slip that's refused, in the position as it was typed. Pieces go in the header's order, and a piece's wall comes before its meeting with an earlier piece.
- If any legal position has a piece on a wall, that piece may be on any wall, and likewise for a pair that shares a square. The file has two bytes for this, so the fifth piece and any later ones count as one. What's refused changes no rule or exception.
- A rules file that refuses no slip at all counts as old, whatever its version, which includes that of a game of six or more pieces that allows every slip. `probe` answers and exits with 0, and then names the first slip on standard error, ending with ", but this rules file catches no slips". It doesn't if the run fails, and no other illegal position gets a warning.

**`check`**
- It reports a difference unless the two files have the same board, sides, pieces and outcomes, in the same order.
- It compares each legal position with the file's outcome for its standard form, even if the table that it's given has another entry there, or `-`. A position that's both refused and wrong counts once.
