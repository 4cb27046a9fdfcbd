# The tables that same_files.sh and old_files.sh share: large ones, and boards of other shapes. A
# script sets $here to this folder, and then reads this file.

pinned_tables='two_hounds three_hounds rook seven_by_seven five_by_five corridors'

# Takes the number of hounds, and then the board's rows.
chase_on() {
  hounds=$1
  shift
  printf '%s\n' "$@" > board
  "$PROGRAM" chase --board board --hounds "$hounds"
}

print_table() {
  case $1 in
    two_hounds) "$PROGRAM" chase --hounds 2 ;;
    three_hounds) "$PROGRAM" chase --hounds 3 ;;
    rook) python3 "$here/rook_table.py" ;;
    seven_by_seven) chase_on 2 '......*' ....... '..##...' ....... '....#..' '....#..' ....... ;;
    five_by_five) chase_on 3 '....*' '.#...' ..... '...#.' ..... ;;
    corridors)
      chase_on 2 '.......#.......*' '.#####.#.#######' '.#.....#.#....#.' '.#.#####......#.' ;;
  esac
}
