# Notes

## Open questions
None.

## What must always hold
1. The rules and exceptions together give the table's outcome for every legal position, and `probe` never refuses one.
2. An illegal position never costs an exception. With `--symmetry`, positions that are copies of one another cost one at most, which is for their standard form.
3. Every rule saves more bytes than it takes: without it, the file would be larger.
4. The file that's written is the smallest of those that were tried within the limit on rules.
5. A rule means what it says: someone who finds a position's standard form and follows the printed list gets the program's answer.
6. If `check` says that all positions agree, `probe` prints the table's outcome for every legal one, whichever table the file came from.
7. A `probe` that's refused prints nothing on standard output.
8. `shrink` says that its limit on rules held it back exactly when the file that it wrote has an exception and a list in its summary, winner or not, has as many rules as the limit allows. The line's numbers agree with the summary, and it never goes to standard output.
9. A damaged table or rules file is refused, and never crashes the command.
10. Old rules files still open.
11. The chase game's table has each position's outcome under best play.

## Other rules that a user would notice
**Tables**
- Names of sides, pieces and outcomes are ASCII letters, digits and `_`, and no piece is named `goal`. An outcome's symbol is any printable ASCII character but `-`, so there are at most 93 outcomes.
- A board has at least two squares. Columns after z are aa, ab and so on.
- A table is held in memory. One of over 2^48 positions is refused, and a smaller one that doesn't fit ends the command with 102, or by the system's own killer.
- In the chase game, a position is illegal if a piece is on a wall or another piece, a hound is on a goal, or the hare is on a goal on its own turn. Hounds count as different pieces, so each arrangement is in the table once for each order of them.

**Files**
- An output file is replaced whole or not at all, and is refused if it's the command's input.
- A board allows a motion only if it has the shape for it, and the motion takes walls to walls and goals to goals. A rules file is damaged if it records any other motion, a piece that it lacks, or some motions without all that they combine into, or if it has an exception for a position that isn't a standard form.

**`shrink`**
- The same table and options always give the same rules file.
- Rules of parity have no line of their own in the summary. Each line is for the better of the list that was grown and the one that began from those. If the limit is too low for them all, the ones that put most positions right are tried.
- In the line about the limit, only the numbers and the limit's noun change: "0 rules", "1 rule", "1,000 rules". A run that fails doesn't print it.

**`probe`**
- When it refuses a position, it passes over whatever the table allows, and names the first thing that it doesn't. A piece's wall comes before the earlier pieces, and those go in the header's order.
- A rules file that refuses no slip at all counts as old, whatever its version. The warning comes after the answer, and not if the run fails. No other illegal position gets a warning.

**`check`**
- It reports a difference unless the two files have the same board, sides, pieces and outcomes, in the same order.
- It compares each legal position with the file's outcome for its standard form, even if the table that it's given has another entry there, or `-`.
