# Reviews

## 2027-01-07, of commit 389ebac
**No bug was found.**

### What was tried
- About 7,500 generated tables, some with a build that has no AVX-512. They had 1 to 9 pieces, 1 to 93 outcomes, up to 70 sides, boards from two squares to 70 columns, noise, planted symmetries and games that allow slips. Each went through `shrink` and `check`. For samples of their positions, a separate reader followed the printed rules, and worked out `probe`'s reason, standard form and refusal.
- 1,800 random boards for `chase`, against a separate solver.
- Large tables: four and five pieces on 64 squares (up to 2^30 positions), 16 pieces on two squares, 5,000 sides, pure noise, mazes, and three hounds on other boards.
- 3,000 altered rules files with a correct checksum. None crashed `show`, `probe` or `check`.
- Tables that were cut short, doubled, or had CRLF or a byte order mark, and names such as `positions` and `otherwise`.
- An output that's the input (through links, `/dev/stdin` and `/dev/stdout`), a full disk, a write that fails midway, and `chase` piped into `shrink` into `check`.

### For the owner to decide
None of these breaks a stated rule, but each could hurt a user.

1. **An old rules file catches no slips, and nothing says so.** With the one-hound file in its old format, `probe` answers `hounds c3 c3` with `draw` and a rule. `show` prints the same for the old file and the new one, so a user can't tell which they have. Should `probe` warn, on standard error?
2. **`check` can pass a file that refuses a legal position.** Shrink a table with one piece, the board `.#.` and the positions `w-w`, and check it against one with `www`. That prints `all 3 legal positions agree`, but `probe` then refuses `b1` as being on a wall. It takes a table other than the file's own, as when the table has been corrected since. Should `check` call that a difference?
3. **Some slips that the table never allows still get an answer.** On `#.#` with the positions `ww-`, the piece may be on the wall at a1, so `probe` also says `win` for the wall at c1. With six pieces, of which only the sixth may be on a wall, it answers with the fifth on one. Both follow from the limit of two bytes.
4. **A hound typed onto a goal gets an answer.** In the chase game, `hare a1 g8` is illegal, and prints `draw` with a rule. The ticket asked for that, but it's as easy a slip as a wall.
5. **`shrink` can cost far more than README.md's examples suggest,** and it prints nothing until it's done. The first two tables below have as many positions as three hounds, and are of the kind that README.md calls quick. Mazes take much memory for their size. Should README.md say so?

   | Table | Positions | Time | Memory |
   |-|-:|-:|-:|
   | Four pieces on 8 by 8, with 3 outcomes that follow from sums of distances | 33,554,432 | 99 s | 0.4 GB |
   | The like with 34 outcomes, on a busy machine | 33,554,432 | 195 s | 0.5 GB |
   | One hound in a maze of 41 by 41 | 5,651,522 | 21 s | 0.9 GB |
   | One piece in a maze of 401 by 401 | 160,801 | 1 s | 1 GB |
   | Two pieces on 8 by 8 with 1,000 sides, and `--max-rules 20` | 4,096,000 | Stopped at 100 s | 1.2 GB |

## 2027-01-08, of commit 4ef94af
**One bug was found, and it's about time.** No wrong answer or lost data was seen.

### Bug: `shrink` takes 17 minutes on the 8-puzzle
**Input.** The moves left in the sliding puzzle of 3 by 3. It has 8 pieces, 32 outcomes and 43,046,721 positions, of which only 181,440 are legal. Save what this Python prints as `puzzle.table`, which takes 3 s, and run `endrules shrink puzzle.table -o puzzle.rules`.

    moves, queue, cells = {tuple(range(9)): 0}, [tuple(range(9))], bytearray(b"-" * 9**8)
    for at in queue:  # each tile's square, and then the hole's
        cells[int("".join(map(str, at[:8])), 9)] = 65 + moves[at]
        for i in range(8):
            to = (*at[:i], at[8], *at[i + 1:8], at[i])
            if abs(at[i] % 3 - at[8] % 3) + abs(at[i] // 3 - at[8] // 3) == 1 and to not in moves:
                moves[to] = moves[at] + 1
                queue.append(to)
    print("turns mover\npieces t0 t1 t2 t3 t4 t5 t6 t7")
    print("outcomes", *(f"{chr(65 + n)}=in_{n}" for n in range(32)))
    print("board\n...\n...\n...\npositions\n" + cells.decode())

**The right answer** is a file within seconds. The same 181,440 outcomes take 13 s and 60 MB when they're listed with no `-` between them, as 8 pieces on 2 by 2 with three sides. README.md warns that boards without 64 squares are slower, but its example is 24 s, for millions of legal positions.

**What it did.** It ran for 17 min 14 s on four idle cores with AVX-512, in 2.2 GB, and printed nothing until the end. The file was right. `--max-rules 0` takes 8 s, `1` takes 25 s, and `5` was stopped at 100 s. Unlike the slow tables in the last review's item 5, this is a real game with few legal positions.

### What was tried
- Real games, through `shrink` and `check`: a lone king against a queen, a rook, two bishops, or a bishop and a knight, and Nim, Wythoff's game, subtract a square, three men's morris, the towers of Hanoi and the 8-puzzle.
- 1,222 generated tables of 140,000 to 1,100,000 positions, so that the search would use samples. Each was shrunk on 4 threads and on 1, 2, 3 or 16. The two files were always the same, passed `check`, kept to the limit, and had the summary's smallest size.
- Three `shrink`s writing one file at once, while `check` read it and `chase` replaced their table. Four kinds of signal, during a search and during a write.
- Odd options and squares, closed standard streams, named pipes, file names that are long or aren't UTF-8, a table that arrives a byte at a time, and a header that crosses a read's end at each byte.
- Tables with one outcome, with up to two legal positions or none, and on boards that are all walls or all goals.

### For the owner to decide
None of these breaks a stated rule. The last review's five are still open.

1. **A rules file can be far larger than its table compressed,** and README.md only compares the two for the chase game, where the rules win. Should it give these too? In the last, nearly all of the file is the board's drawing.

   | Table | Table, by xz -9e | Rules file | With `--symmetry` |
   |-|-:|-:|-:|
   | Moves to mate with king and rook (test/rook_table.py) | 79,608 | 175,973 | 21,669 |
   | Wythoff's game: one piece on 1,000 by 1,000 | 1,720 | 1,002,190 | 1,001,629 |

2. **A game of pure parity gets no rules.** Take two sides and two pieces on an empty 8 by 8, with every position legal, and a draw exactly when the turn and the four coordinates add up to an odd number. `shrink` writes 0 rules and 4,096 exceptions, in 1,227 bytes. If sharing a square is illegal, it writes two rules on `turn` and `color` in 153 bytes, and `check` passes that file for the first table too. README.md only says that the search is greedy. Should it find these?
3. **A higher `--max-rules`, or `--symmetry`, can give a larger file.** Two hounds take 1,836 bytes with a limit of 40, and 1,949 with 42. With 47 they take 1,826, which beats the default's 1,839. On 4 of 150 mirrored chase boards, `--symmetry` made the file larger, at worst from 222 bytes to 245. Should README.md say so?
4. **Ctrl-C during a write leaves a hidden file, which can be large.** Stopping `chase --hounds 4 -o o` left 500 MB in `.o.….saving~`. The old output was intact, and the next write to `o` removed the leftover, but nothing tells the user of it.
