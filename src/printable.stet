// What proofs need to know of text that's made of lines of printable words.

pub spec fn is_word(word: [u8]) -> Bool {
  word.size > 0 and every c in word { '!' <= c <= '~' }
}

// It's printable, and has nothing to trim.
pub spec fn is_line(line: [u8]) -> Bool {
  line.size > 0
    and line[0] != ' '
    and line[line.size - 1] != ' '
    and every c in line { ' ' <= c <= '~' }
}

pub spec fn text_of(lines: [[u8]]) -> [u8] { lines.flat_map(line => line + "\n") }

pub proof fn lines_read_back(lines: [[u8]]) {
  require every line in lines { is_line(line) }
  decreases lines.size
  claim text_of(lines).line_list() == lines
  claim every c in text_of(lines) { c < 128 }

  if lines.size > 0 {
    (first, rest) = (lines[0], text_of(lines[1..]))
    lines_read_back(lines[1..])
    prove lines == [first] + lines[1..]
  }
}

pub proof fn words_read_back(words: [[u8]]) {
  require words.size > 0, every word in words { is_word(word) }
  decreases words.size
  claim words.join(" ").word_list() == words and is_line(words.join(" "))

  if words.size > 1 { words_read_back(words[1..]) }
}
