# endrules

Shrinks a solved game's outcome table into an ordered list of readable rules and a compact table of exceptions. Together they give the table's outcome for every legal position.

    stet build -o tmp/endrules

    tmp/endrules chase -o tmp/meadow.table        # solve the built-in game
    tmp/endrules shrink tmp/meadow.table -o tmp/meadow.rules --max-rules 4
    tmp/endrules show tmp/meadow.rules            # --exceptions lists those instead
    tmp/endrules probe tmp/meadow.rules hounds a1 a8
    tmp/endrules check tmp/meadow.rules tmp/meadow.table

`show` prints the board, and then this list. The first rule that applies decides, unless the position is an exception.

    1. escape if turn = hare and row(hare) >= 6 and row(hound) != 7 and column(hare) >= column(hound)
    2. draw if column(hound) <= f and lane(hare, hound) = absent and column(hare) <= column(hound) - 1
    3. caught if turn = hounds and steps(hare, goal) != 0 and lane(hare, hound) = open
    4. escape if lane(hare, hound) != blocked and column(hare) >= column(hound) - 4 and row(hare) >= row(hound) and steps(hare, goal) <= steps(hound, goal)
       draw otherwise

`shrink` lists the searches that it tried, on standard error, and writes the smallest file. They differ in the outcome that ends the list, and in their breadth, which is how much they favor a rule that covers many positions. It keeps at most 100 rules unless you give `--max-rules`. If any list has as many rules as that allows, and the file has an exception, one more line follows on standard error. It isn't an error.

    4 of 4 lists reached the limit of 100 rules, so a higher --max-rules may give a smaller file

Three hounds print that line with no options, and take 26,810 bytes. With `--max-rules 2000` they take 10,638, in 332 rules.

`probe` takes the side to move and each piece's square, and prints the outcome and the rule behind it. It refuses a position with a **slip**, which is a piece on a wall or two pieces on one square. It then exits with 2, and prints nothing but one line on standard error.

    endrules: hare is on the wall at d6
    endrules: hare and hound are both on c3

- The line is for the first piece with a slip, in the header's order, and in the position as you typed it. An unknown side, the wrong number of squares or a square that the board lacks is reported first. A goal is an ordinary square.
- What your game allows isn't refused. If any legal position of the table has some piece on a wall, `probe` lets that piece be on any wall, and likewise for a pair that shares a square. The rules file has two bytes for this, so the fifth piece and any later ones count as one piece here.
- A rules file from before `probe` did this still opens, but doesn't say what its game allows, so no slip is refused. For a position with one, `probe` answers and exits with 0, and adds a line on standard error that names the first. **Shrink its table again to have slips caught.** A game of six or more pieces that allows every slip gets that line too, since its file is the same as an old one.

      endrules: hare and hound are both on c3, but this rules file catches no slips

**Beyond that, a rules file doesn't know which positions are legal, so its answer for an illegal one, such as two kings side by side, means nothing.**

`check` compares a rules file with any table. A legal position differs if `probe` would give it another outcome or refuse it, and counts once either way.

The exit code is 1 if `check` finds a difference, 2 for bad input, and 3 if the output can't be written.

## Symmetry
With `--symmetry`, `shrink` finds all of a table's symmetries, and stores mirrored, turned and swapped positions once. The rules file records them, so no other command needs an option. A position's entry is its outcome or `-`, and the side to move never changes.
- A **motion** moves all the pieces together. It's a symmetry if it takes walls to walls, goals to goals, and every position to one with the same entry. A board of one row has only `left_right`, and one of one column only `top_bottom`.
- Two pieces are **alike** if swapping their squares never changes the entry.

| Motion | What it does | On 8 by 8, b1 goes to |
|-|-|-|
| `left_right` | Mirrors the columns | g1 |
| `top_bottom` | Mirrors the rows | b8 |
| `half_turn` | Does both | g8 |
| `quarter_turn` | Turns a square board, either way | h2 or a7 |
| `diagonal` | Mirrors a square board, keeping a1 in place | a2 |
| `antidiagonal` | Mirrors a square board in its other diagonal | h7 |

One line names the motions, and then each group of alike pieces. `shrink` begins its summary with it, and `show` prints it between the board and the rules. If it's `symmetries none`, the file is the same as without the option, and `show` has no such line.

    symmetries left_right top_bottom half_turn hound1=hound2

Rules and exceptions are then about **standard forms** alone, and every position gets its standard form's outcome. To find one by hand:
1. Write down the position, and what each motion in the line makes of it. For `quarter_turn`, turn it both ways.
2. In each of those, give each group's squares to its pieces in the table's order, which is a1, b1 and so on along row 1, then along row 2, and upward.
3. Take the one whose first piece has the earliest square in that order. If there's a tie, go by the second piece, and so on.

With the line above, on 8 by 8, and the pieces hare, hound1 and hound2, `hounds g2 a5 c3` gives `b2 h5 f3`, `g7 a4 c6` and `b7 h4 f6`. The hare is earliest on b2, and f3 comes before h5, so the standard form is `hounds b2 f3 h5`.

`probe` gives the standard form's outcome and reason. If that isn't the position asked for, a third line names it, as in `as hounds b2 f3 h5`. `show --exceptions` lists only the stored exceptions. `check` still compares every legal position, even in a table that isn't symmetric.

These sizes are in bytes, with the default limit. The last column compares the time to shrink with that without the option.

| Table | Symmetries | Legal positions | Standard | Without the option | With it | Time |
|-|-|-:|-:|-:|-:|-:|
| Three hounds | The hounds are alike | 22,041,102 | 3,673,517 | 26,810 | 3,700 | 60% |
| Moves to mate with king and rook | All six motions | 399,112 | 50,015 | 175,973 | 21,669 | 17% |

## The chase game
The hare hops one square in any of eight directions, and escapes when it lands on a goal (`*`). On the hounds' turn, they catch it if one of them sees it along a row or a column, with no wall (`#`) between. Otherwise one hound has to step one square along a row or a column. Nobody enters a wall or a taken square, and no hound enters a goal. A side that can't move loses, and endless play is a draw.

`chase` takes `--hounds N`, and `--board FILE` for your own drawing in `.`, `#` and `*`. These sizes are in bytes, for the built-in board of 8 by 8, and the times are on four cores with AVX-512.

| Hounds | Positions | At 2 bits each | Table, by xz -9e | Rules file | Rules | Exceptions | Time to shrink |
|-:|-:|-:|-:|-:|-:|-:|-:|
| 1 | 8,192 | 2,048 | 844 | 389 | 13 | 128 | 0.01 s |
| 2 | 524,288 | 131,072 | 8,228 | 1,839 | 55 | 817 | 0.16 s, in 17 MB |
| 3 | 33,554,432 | 8,388,608 | 161,812 | 26,810 | 100 | 22,486 | 6.5 s, in 170 MB |

**The rules don't always win.** These two files, made without `--symmetry`, are larger than their tables compressed. The first is nearly all exceptions. The second is nearly all the board's drawing, which a rules file holds at a byte for each square.

| Table | Table, by xz -9e | Rules file |
|-|-:|-:|
| Moves to mate with king and rook against king (test/rook_table.py) | 79,608 | 175,973 |
| Wythoff's game, with one piece on 1,000 by 1,000 (test/wythoff_table.py) | 1,720 | 1,002,190 |

Making the table of three hounds takes under 0.1 s, and so does checking it. The moves to mate with king and rook have 18 outcomes, and take 2.7 s to shrink, in 57 MB. Without AVX-512 that's 3.3 s, and three hounds take 18 s.

Tables of two to five pieces on 64 squares are the quick ones. Others take more time and memory: three hounds on 7 by 7 take 24 s to shrink, in 0.7 GB. Long boards cost the most memory: two pieces on one row of 2,000 take 6 GB.

The search leaves out the illegal positions if at most one position in 8 is legal, or one in 80 for two to five pieces on 64 squares. They still have to be read and held. The 8-puzzle (test/puzzle_table.py) has 181,440 legal positions among 43,046,721, and 32 outcomes. It takes 15 s and 270 MB to shrink, to 199,478 bytes.

Names and boards have no limit on their size, so only use rules files from people whom you trust. A crafted one can cost far more than its size: 30 KB with a name of 20,000 letters has `show --exceptions` hold 1.6 GB, and that command walks the whole board once for each square that an exception has a piece on.

## Your own table
A table is text, for any game with a fixed set of pieces on a rectangular board.

    turns hare hounds
    pieces hare hound
    outcomes e=escape c=caught d=draw
    board
    *..
    positions
    --- --e -c-
    -ee --c -c-

After `positions` comes an outcome's symbol for each position, or `-` for an illegal one, and white space is ignored. The turn changes slowest, then the first piece's square, and the last piece's square changes fastest. Squares go a1, b1 and so on, from the bottom left. Walls and goals only serve the measures below, so mark as goals whichever squares matter, such as a pawn's last row.

## What a rule can ask
| Measure | Meaning |
|-|-|
| `turn` | The side to move |
| `column(a)`, `row(a)` | Where piece a stands |
| `edge(a)` | How many squares are between it and the nearest edge |
| `exits(a)` | How many of the eight squares around it have no wall or piece |
| `steps(a, b)`, `hops(a, b)` | The shortest walk around the walls, ignoring pieces. Steps go along rows and columns, and hops also go diagonally. b is a piece, the `nearest piece`, or the nearest `goal`. With no way, as to or from a wall, it's the number of squares on the board |
| `lane(a, b)` | `absent` unless they're on different squares of one row or column. Then it's `blocked` if a wall or a piece is between them, and otherwise `open` |
| `open_lanes(a)` | How many pieces it has an open lane to |
| `columns_apart(a, b)`, `rows_apart(a, b)` | The distance along one axis |
| `color(a, b)` | `same` or `different`, as on a chessboard |

## How it works
A rule grows one test at a time, chosen by counts of the positions that it would fix and harm (src/growing.stet), and then each of its tests is tried against all the others (src/fitting.stet). Rules are added, revised and dropped by the file's exact size (src/search.stet). src/packed.stet describes the rules file.

In a game of parity no test helps alone, so the turn is also counted together with each pair's `color` (src/parities.stet). If the best pair's rules beat the list that was grown, the search goes on from those.

**The search is greedy, so a smaller file may exist.** It can still miss:
- any other tests that only help together, such as the `color`s of two pairs, or two `column` tests where all that matters is whether they agree
- a parity of one piece's own square, or of three pieces' squares, since `color` is about a pair
- a parity that only holds in a part of the table, unless its rules alone beat the whole list that was grown

A table is held as bit vectors, and so is each threshold of each measure (src/columns.stet). On 64 squares, one word has every square of the last piece, so those vectors needn't be stored. They're put together from small tables, to apply a test (src/sieves.stet) or to count them all (src/census.stet and src/profiles.stet). On other boards they're stored (src/stored.stet). If few positions are legal, then on any board the vectors have a bit for those alone (src/roster.stet and src/vectors.stet).

The search's own counts are never trusted with an answer. Its best list is applied afresh to make the exceptions, by code that's proved: a block at a time on 64 squares (src/ruling.stet and src/gauge.stet), and a position at a time on other boards (src/lookups.stet). Then src/worth.stet works out the file's size without each rule, and drops any that doesn't pay. src/meaning.stet says what a list of rules means, for the proofs.

With `--symmetry`, src/copies.stet tries each motion (src/motions.stet) and swap on every position, and makes a table in which only standard forms (src/symmetries.stet) are legal. That's shrunk like any other.

src/slips.stet finds what `probe` may refuse, by looking for a legal position among those that have each slip.

## What's proved
These hold for every board and number of pieces, whatever rules the search finds. They're about runs that finish, and the gaps that they share are listed after them.

**The file that `shrink` writes,** with or without `--symmetry`:
- Its rules and exceptions give the table's outcome for every legal position, and no exception is for an illegal one.
- Every rule saves more bytes than it takes. Without any one of them, and with the exceptions that would then be needed, the file would be larger.
- With `--symmetry`, it records all of the table's symmetries and no others. Without the option, it records none.
- A standard form is the earliest position that the recorded motions and swaps can reach. Every exception is for a standard form, so positions that are copies of one another have one at most.
- It reads back as it was written.

**What `shrink` prints:**
- The summary and the line about the limit only come once the file is written, and never go to standard output.
- There's a line about the limit exactly when the file has an exception and one of the lists that were tried has as many rules as the limit.

**`probe`,** given a side to move and a square of the board for each piece:
- It refuses the position exactly when it has a slip that the file says to refuse. Otherwise its first line is the file's outcome for that position.
- With a file that `shrink` wrote, it never refuses a legal position, and gives the table's outcome for it.
- With such a file, it refuses a piece on a wall if no legal position has that piece on one, and two pieces on one square if no legal position has those two together. With more than five pieces, that's only proved if no legal position has any slip.
- It has a warning exactly when the position has a slip and the file refuses none at all.
- It prints no outcome for a position that it refuses, whether for a slip or for a wrong name.

**`check`** finds a difference exactly when the two files have different headers, or some legal position has another outcome in the rules file or is refused by it. If it says that they agree, `probe` gives the table's outcome for every legal position, whichever table the file came from.

**No crashes.** No rules file or table can crash `show`, `probe` or `check`, and no table can crash `shrink` while it's being read, short of running out of memory.

**What all of these leave out,** and is only tested:
- Reading and writing files, and turning a table's text into its outcomes. "The table" above is the table as the program understood it.
- The command line. That options take effect, that an answer is printed once it's been found, that errors go to standard error and not standard output, and that the exit code is right are all outside the proofs.
- The board's geometry: walks, neighboring squares, which lanes a wall blocks, and which motions a board allows. Every command is proved to use the same geometry, but not that it's the one that this page describes.

## What's checked on every run
- The file is no larger than the size that the search gave for any of the lists that it reports, and the best list has exactly the size that the search gave it. That those sizes are right for the lists that lost is only tested.
- The search's rules only use measures, values and outcomes that the table has, and the file reads back before it's written.

If one of those fails, `shrink` panics and writes nothing.

## What's only tested
- `shrink` and `chase` finish without a panic, and `shrink` keeps no more than `--max-rules`.
- The printed rules and exceptions mean what this page says. A separate reader in Python follows them for every position of three tables, and of five with `--symmetry`, where it finds each standard form from the printed line.
- The line of symmetries names the right ones in the right order. A generated test compares it, and every standard form, with a plain version (src/plain_copies.tests).
- A table's text is parsed into the right outcomes, and a damaged file is refused.
- A large board costs `show` and `probe` memory only in proportion to the rules file.
- The line about the limit is printed after the summary, for the limit in force, and its words and numbers are right. A generated test compares it with the printed summary and the written file.
- `probe` names the first slip that it refuses, in the right words. With an old file it refuses none, and prints the warning, which names the first. Generated tests compare those messages with a plain version (src/plain_slips.tests).
- The rest of what's printed: the reason and the standard form that `probe` gives, the count of standard forms, the count and first position that `check` reports, and the exit codes. A generated test compares that report with what `probe` does for each legal position.
- The search's bit vectors and their counts agree with testing one position at a time, and it finds the same rules as a plain one (src/plain_search.tests).
- A game whose outcome follows from the turn and one pair's `color` takes no more bytes than those two rules do. Generated tests try that on several boards, with up to five sides.
- The chase solvers agree with a plain one, on small boards with up to three hounds and on 64 squares with one. On 64 squares they agree with each other for one, two and three hounds, on boards of every width.
- slow/four_hounds.py, which the gate doesn't run, takes four hounds (2^31 positions, in about five minutes and 7 GB) through each command, with and without `--symmetry`. It checks a sample of the outcomes against those one move later.
- test/puzzle.sh expects the 8-puzzle to take at most 202,000 bytes, and the processor time of a minute on four cores. Tables of other shapes, with few legal positions, are tested in a fixed amount of memory.
- test/higher_limit.sh expects the size above for three hounds with `--max-rules 2000`, test/symmetry.sh expects those with `--symmetry`, and test/wythoff.sh that of Wythoff's game. The times and the sizes by xz were only measured by hand.
- test/same_files.sh expects the very bytes of six tables' rules files and summaries, and test/old_files.sh opens the same files in the old format. test/three_hounds.sh takes three hounds through each command.
