# Notes

## Open questions
- **What does an outcome table look like?** The spec gives no format, so there's a text one, for any game in which a fixed set of pieces stands on a rectangular board. README.md describes it.
- **What's the answer for an illegal position?** We take it to be one that doesn't matter. A rules file doesn't record which positions are legal, so it gives some outcome for those too.
- **How short is "a short list"?** The smallest file can have more rules than anyone would read. So the user can set the most rules to keep, and the file is the smallest that was found within that number.
- **Will rules files come from strangers?** We take it that they won't, so names and boards have no limit on their size. A crafted file can then cost far more than its size: 30 KB with a name of 20,000 letters has `show --exceptions` hold 1.6 GB, and that command walks the whole board once for each square that an exception has a piece on. Limits would stop both, and would refuse some tables that are accepted today.

## What must always hold
1. The rules and exceptions together give the table's outcome for every legal position.
2. An illegal position never costs an exception.
3. Every rule saves more bytes than it takes: without it, the file would be larger.
4. The file that's written is the smallest of those that were tried.
5. A rule means what it says: someone who follows the printed list gets the program's answer.
6. A damaged table or rules file is refused, and never crashes the command.
7. The chase game's table has each position's outcome under best play.

## Other rules that a user would notice
- The same table and options always give the same rules file.
- Names of sides, pieces and outcomes are ASCII letters, digits and `_`, and no piece is named `goal`. An outcome's symbol is any printable ASCII character but `-`, so there are at most 93 outcomes.
- A board has at least two squares. Columns after z are aa, ab and so on.
- A table is held in memory. One of over 2^48 positions is refused, and a smaller one that doesn't fit ends the command with 102, or by the system's own killer.
- In the chase game, a position is illegal if a piece is on a wall or another piece, a hound is on a goal, or the hare is on a goal on its own turn. Hounds count as different pieces, so each arrangement is in the table once for each order of them.
- `check` reports a difference unless the two files have the same board, sides, pieces and outcomes, in the same order.
- An output file is replaced whole or not at all, and is refused if it's the command's input.
