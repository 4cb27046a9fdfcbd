# endrules

A solved game comes as a **table**, which has the outcome of every position. That can be too large to ship and too opaque to teach. `endrules` shrinks it into a **rules file**, which holds an ordered list of readable rules, and the exceptions that those get wrong. Together they give the table's outcome for every legal position.

## Try it
These commands build the program, solve a small built-in game in which a hound chases a hare, and shrink its table to four rules.

    stet build -o tmp/endrules
    tmp/endrules chase -o tmp/meadow.table
    tmp/endrules shrink tmp/meadow.table -o tmp/meadow.rules --max-rules 4
    tmp/endrules show tmp/meadow.rules

`show` prints the board, and then the list. The first rule that applies decides, unless the position is an exception.

    1. escape if turn = hare and row(hare) >= 6 and row(hound) != 7 and column(hare) >= column(hound)
    2. draw if column(hound) <= f and lane(hare, hound) = absent and column(hare) <= column(hound) - 1
    3. caught if turn = hounds and steps(hare, goal) != 0 and lane(hare, hound) = open
    4. escape if lane(hare, hound) != blocked and column(hare) >= column(hound) - 4 and row(hare) >= row(hound) and steps(hare, goal) <= steps(hound, goal)
       draw otherwise

    4 rules and 399 exceptions

Now look up the position with the hounds to move, the hare on a1 and the hound on a8, and then compare the whole file with the table.

    tmp/endrules probe tmp/meadow.rules hounds a1 a8
    tmp/endrules check tmp/meadow.rules tmp/meadow.table

They print this.

    caught
    by rule 3: caught if turn = hounds and steps(hare, goal) != 0 and lane(hare, hound) = open
    all 6,903 legal positions agree

## Your own table
A table is text, and can describe any game with a fixed set of pieces on a rectangular board.

    turns hare hounds
    pieces hare hound
    outcomes e=escape c=caught d=draw
    board
    *..
    positions
    --- --e -c-
    -ee --c -c-

The board is drawn with `.` for an open square, `#` for a wall and `*` for a goal. Mark as goals whichever squares matter, such as a pawn's last row.

After `positions` comes an outcome's symbol for each position, or `-` for an illegal one, and white space is ignored. The turn changes slowest, then the first piece's square, and the last piece's square changes fastest. Squares go a1, b1 and so on along the bottom row, and then upward.

## The commands
- **`shrink`** tries several lists of rules, reports them on standard error, and writes the smallest file. It keeps at most 100 rules unless you give `--max-rules`, and says if that may have held it back.
- **`show`** prints the rules, or with `--exceptions` the exceptions.
- **`probe`** takes the side to move and each piece's square, and prints the outcome and its reason. It refuses a **slip**, which is a piece on a wall or two pieces on one square, unless your game allows it. **Its answer for any other illegal position means nothing.** With an old rules file it only warns of a slip, so shrink that table again.
- **`check`** compares a rules file with any table, and counts the legal positions that `probe` would refuse or give another outcome.
- **`chase`** solves the built-in game. It takes `--hounds N`, and `--board FILE` for your own drawing.

The exit code is 1 if `check` finds a difference, 2 for bad input, and 3 if the output can't be written. NOTES.md has the finer points, and the chase game's rules.

## What a rule can ask
| Measure | Meaning |
|-|-|
| `turn` | The side to move |
| `column(a)`, `row(a)` | Where piece a stands |
| `edge(a)` | How many squares are between it and the nearest edge |
| `exits(a)` | How many of the eight squares around it have no wall or piece |
| `steps(a, b)`, `hops(a, b)` | The shortest walk around the walls, ignoring pieces. Steps go along rows and columns, and hops also go diagonally. b is a piece, the `nearest piece`, or the nearest `goal`. With no way, as to or from a wall, it's the number of squares on the board |
| `lane(a, b)` | `absent` unless they're on different squares of one row or column. Then it's `blocked` if a wall or a piece is between them, and otherwise `open` |
| `open_lanes(a)` | How many pieces it has an open lane to |
| `columns_apart(a, b)`, `rows_apart(a, b)` | The distance along one axis |
| `color(a, b)` | `same` or `different`, as on a chessboard |

## Symmetry
With `--symmetry`, `shrink` stores mirrored, turned and swapped positions once. It finds the **motions** of the board that change no position's outcome, and the groups of pieces that can swap squares. The file records them, and `shrink` and `show` name them in one line.

    symmetries left_right top_bottom half_turn hound1=hound2

| Motion | What it does | On 8 by 8, b1 goes to |
|-|-|-|
| `left_right` | Mirrors the columns | g1 |
| `top_bottom` | Mirrors the rows | b8 |
| `half_turn` | Does both | g8 |
| `quarter_turn` | Turns a square board, either way | h2 or a7 |
| `diagonal` | Mirrors a square board, keeping a1 in place | a2 |
| `antidiagonal` | Mirrors a square board in its other diagonal | h7 |

Every position then gets the outcome of its **standard form**, which `probe` finds for you. To find it by hand:
1. Write down the position, and what each motion in the line makes of it. For `quarter_turn`, turn it both ways.
2. In each of those, give each group's squares to its pieces in the table's order of squares.
3. Take the one whose first piece has the earliest square. If there's a tie, go by the second piece, and so on.

With the line above, on 8 by 8, a hare on g2 and hounds on a5 and c3 become `b2 f3 h5`.

## Sizes and limits
Sizes are in bytes, and times are for `shrink` with no options, on four cores with AVX-512.

| Table | Positions | By xz -9e | Rules file | Time | Memory |
|-|-:|-:|-:|-:|-:|
| One hound | 8,192 | 844 | 389 | 0.01 s | |
| Two hounds | 524,288 | 8,228 | 1,839 | 0.16 s | 17 MB |
| Three hounds | 33,554,432 | 161,812 | 26,810 | 6.5 s | 170 MB |
| Moves to mate with king and rook | 524,288 | 79,608 | 175,973 | 2.7 s | 57 MB |
| The 8-puzzle | 43,046,721 | | 199,478 | 15 s | 270 MB |
| Wythoff's game, on 1,000 by 1,000 | 1,000,000 | 1,720 | 1,002,190 | | |

Three hounds take 10,638 bytes with `--max-rules 2000`, and 3,700 with `--symmetry`, which also brings king and rook down to 21,669.

- **The rules don't always beat xz.** The file for king and rook is nearly all exceptions, and Wythoff's is nearly all the board's drawing.
- **The search is greedy, so a smaller file may exist.** It can miss tests that only help together, except for the turn with one pair's `color` across the whole table.
- **A higher `--max-rules` can give a larger file.** Two hounds take 1,836 bytes with 40, and 1,949 with 42. `--symmetry` can give a larger one too.
- **Some tables cost far more to shrink than their size suggests.** Two to five pieces on 64 squares are usually the quickest. Three hounds on 7 by 7 take 24 s and 0.7 GB. One piece in a maze of 401 by 401 takes about 1 GB, or 2 GB if it's one long corridor. Two pieces on one row of 2,000 take 6 GB.
- **Ctrl-C during a write leaves a hidden file,** until the next write to that name.
- **Only use rules files from people whom you trust.** Names and boards have no limit on their size, so a crafted file of 30 KB can make `show --exceptions` hold 1.6 GB, and a huge board makes it slow.

## What's proved
These hold for every board and number of pieces, whatever rules the search finds, in any run that finishes.

**The file that `shrink` writes**
- It gives the table's outcome for every legal position, and has no exception for an illegal one. It reads back as it was written.
- Without any one of its rules, and with the exceptions that would then be needed, it would be larger.
- It records all of the table's symmetries and no others with `--symmetry`, and none without. A standard form is the earliest position that those can reach, and only standard forms have exceptions.

**What `shrink` prints**
- Its summary only comes once the file is written, and never goes to standard output.
- It has a line about the limit exactly when the file has an exception and one of the lists has as many rules as the limit.

**`probe`**
- Given a side and a square of the board for each piece, it refuses the position exactly when that has a slip which the file says to refuse. Otherwise its first line is the file's outcome. It prints no outcome when it refuses, whether for a slip or for a wrong name.
- With a file that `shrink` wrote, it gives the table's outcome for every legal position. It refuses a piece on a wall, or a pair on one square, if no legal position has that piece or pair so. With over five pieces, the refusal is only proved if no legal position has any slip.
- It has a warning exactly when the position has a slip and the file refuses none at all.

**`check`** finds a difference exactly when the two files have different headers, or the rules file refuses a legal position or gives it another outcome. If it finds none, `probe` gives the table's outcome for every legal position.

**No file can crash** `show`, `probe` or `check`, and no table can crash `shrink` while it's being read, short of running out of memory.

Three things are **checked on every run** instead, and `shrink` panics and writes nothing if one fails. The rules only use measures, values and outcomes that the table has. The best list makes a file of the size that the search gave it, so the file is no larger than any size in the summary. The file can be decoded.

## What's only tested
- Reading and writing files, parsing a table's text, and refusing a damaged file are only tested. "The table" above is the table as the program understood it.
- So is the command line: that options take effect, that answers, warnings and errors are printed and reach the right stream, and that exit codes are right.
- The commands are proved to share one geometry of walks, neighbors, lanes and motions, but not that it's the one on this page. A separate reader in Python follows the printed rules by this page's words, for every position of several tables.
- The rest of what's printed is tested, such as the summary's numbers, the line of symmetries, `probe`'s reasons, which slip it names, and the count that `check` reports.
- The search and the chase solvers are compared with slow, plain versions. Tests also expect `shrink` and `chase` to finish, and `shrink` to keep to `--max-rules` and find a game of parity's two rules.
- Tests open old rules files, and bound the memory that a large board costs `show` and `probe`, or that illegal positions cost `shrink`.
- The scripts in test/ pin six tables' rules files byte for byte, and limit the 8-puzzle's size and time. They check the sizes above too, except those with 40 and 42 rules. Those, the sizes by xz, the times and the memory were measured by hand.

Run `stet prove --thorough` and then `stet test --thorough --scripts` to check all of this. slow/four_hounds.py separately takes 2^31 positions through each command, in about five minutes and 7 GB.

## Finding your way in src/
- main.stet has the commands, which call shrink.stet, probing.stet, checking.stet and chase.stet. report.stet words their results, and packed.stet describes the rules file.
- search.stet proposes lists of rules by counting bits in vectors, and stores.stet chooses how those are held. None of that is proved, or trusted with an answer.
- packing.stet applies the best list afresh to make the exceptions, and worth.stet drops any rule that doesn't pay. Both are proved against meaning.stet, which says what a list of rules means.
- copies.stet finds a table's symmetries, and slips.stet finds what `probe` may refuse.
