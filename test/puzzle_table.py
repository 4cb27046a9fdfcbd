"""Prints the table of the 8-puzzle, with the moves left as its 32 outcomes. Only 181,440 of its
43,046,721 positions are legal."""
moves, queue, cells = {tuple(range(9)): 0}, [tuple(range(9))], bytearray(b"-" * 9**8)
for at in queue:  # each tile's square, and then the hole's
    cells[int("".join(map(str, at[:8])), 9)] = 65 + moves[at]
    for i in range(8):
        to = (*at[:i], at[8], *at[i + 1 : 8], at[i])
        if abs(at[i] % 3 - at[8] % 3) + abs(at[i] // 3 - at[8] // 3) == 1 and to not in moves:
            moves[to] = moves[at] + 1
            queue.append(to)

print("turns mover\npieces t0 t1 t2 t3 t4 t5 t6 t7")
print("outcomes", *(f"{chr(65 + n)}=in_{n}" for n in range(32)))
print("board\n...\n...\n...\npositions\n" + cells.decode())
