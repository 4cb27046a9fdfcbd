"""Prints the table of Wythoff's game, in which a queen moves toward a1, on 1,000 by 1,000."""
import math

SIDE = 1000
cells = [["w"] * SIDE for _ in range(SIDE)]
for apart in range(SIDE):
    near = (apart + math.isqrt(5 * apart * apart)) // 2  # the golden ratio times that
    if near + apart < SIDE:
        cells[near][near + apart] = cells[near + apart][near] = "l"

print("turns mover\npieces queen\noutcomes w=win l=loss")
print("board\n" + ("." * SIDE + "\n") * SIDE + "positions")
print("".join("".join(row) for row in cells))
