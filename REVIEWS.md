# Reviews

## 2027-01-07, of commit 389ebac
**No bug was found.**

### What was tried
- About 7,500 generated tables, some with a build that has no AVX-512. They had 1 to 9 pieces, 1 to 93 outcomes, up to 70 sides, boards from two squares to 70 columns, noise, planted symmetries and games that allow slips. Each went through `shrink` and `check`. For samples of their positions, a separate reader followed the printed rules, and worked out `probe`'s reason, standard form and refusal.
- 1,800 random boards for `chase`, against a separate solver.
- Large tables: four and five pieces on 64 squares (up to 2^30 positions), 16 pieces on two squares, 5,000 sides, pure noise, mazes, and three hounds on other boards.
- 3,000 altered rules files with a correct checksum. None crashed `show`, `probe` or `check`.
- Tables that were cut short, doubled, or had CRLF or a byte order mark, and names such as `positions` and `otherwise`.
- An output that's the input (through links, `/dev/stdin` and `/dev/stdout`), a full disk, a write that fails midway, and `chase` piped into `shrink` into `check`.

### For the owner to decide
None of these breaks a stated rule, but each could hurt a user.

1. **An old rules file catches no slips, and nothing says so.** With the one-hound file in its old format, `probe` answers `hounds c3 c3` with `draw` and a rule. `show` prints the same for the old file and the new one, so a user can't tell which they have. Should `probe` warn, on standard error?
2. **`check` can pass a file that refuses a legal position.** Shrink a table with one piece, the board `.#.` and the positions `w-w`, and check it against one with `www`. That prints `all 3 legal positions agree`, but `probe` then refuses `b1` as being on a wall. It takes a table other than the file's own, as when the table has been corrected since. Should `check` call that a difference?
3. **Some slips that the table never allows still get an answer.** On `#.#` with the positions `ww-`, the piece may be on the wall at a1, so `probe` also says `win` for the wall at c1. With six pieces, of which only the sixth may be on a wall, it answers with the fifth on one. Both follow from the limit of two bytes.
4. **A hound typed onto a goal gets an answer.** In the chase game, `hare a1 g8` is illegal, and prints `draw` with a rule. The ticket asked for that, but it's as easy a slip as a wall.
5. **`shrink` can cost far more than README.md's examples suggest,** and it prints nothing until it's done. The first two tables below have as many positions as three hounds, and are of the kind that README.md calls quick. Mazes take much memory for their size. Should README.md say so?

   | Table | Positions | Time | Memory |
   |-|-:|-:|-:|
   | Four pieces on 8 by 8, with 3 outcomes that follow from sums of distances | 33,554,432 | 99 s | 0.4 GB |
   | The like with 34 outcomes, on a busy machine | 33,554,432 | 195 s | 0.5 GB |
   | One hound in a maze of 41 by 41 | 5,651,522 | 21 s | 0.9 GB |
   | One piece in a maze of 401 by 401 | 160,801 | 1 s | 1 GB |
   | Two pieces on 8 by 8 with 1,000 sides, and `--max-rules 20` | 4,096,000 | Stopped at 100 s | 1.2 GB |
