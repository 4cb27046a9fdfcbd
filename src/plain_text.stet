// What proofs need to know of text that's made of lines of printable words.

pub spec fn is_word(word: [u8]) -> Bool {
  word.size > 0 and every c in word { '!' <= c <= '~' }
}

// It's printable, and has nothing to trim.
pub spec fn is_line(line: [u8]) -> Bool {
  line.size > 0
    and line[0] != ' '
    and line[line.size - 1] != ' '
    and every c in line { ' ' <= c <= '~' }
}

pub spec fn text_of(lines: [[u8]]) -> [u8] { lines.flat_map(line => line + "\n") }

pub proof fn lines_read_back(lines: [[u8]]) {
  require every line in lines { is_line(line) }
  decreases lines.size
  claim text_of(lines).line_list() == lines
  claim every c in text_of(lines) { c < 128 }

  if lines.size > 0 {
    (first, rest) = (lines[0], text_of(lines[1..]))
    lines_read_back(lines[1..])
    prove lines == [first] + lines[1..]
    prove text_of(lines) == first + "\n" + rest
    prove text_of(lines).find_or_end('\n') == first.size
    prove text_of(lines)[..first.size] == first and text_of(lines)[first.size + 1..] == rest
  }
}

pub proof fn nothing_to_trim(line: [u8]) {
  require is_line(line)
  claim line.trim() == line
}

pub proof fn words_read_back(words: [[u8]]) {
  require words.size > 0, every word in words { is_word(word) }
  decreases words.size
  claim words.join(" ").word_list() == words and is_line(words.join(" "))

  if words.size > 1 {
    words_read_back(words[1..])
    join_from_front(words)
    first_word(words[0], " " + words[1..].join(" "))
    leading_space(words[1..].join(" "))
  } else {
    first_word(words[0], "")
  }
}

pub proof fn join_from_front(words: [[u8]]) {
  require words.size > 1
  decreases words.size
  claim words.join(" ") == words[0] + " " + words[1..].join(" ")

  if words.size > 2 {
    join_from_front(words[..words.size - 1])
    prove words[1..][..words.size - 2] == words[..words.size - 1][1..]
  }
}

proof fn first_word(word: [u8], rest: [u8]) {
  require is_word(word), rest.is_empty() or rest[0] == ' '
  claim (word + rest).word_list() == [word] + rest.word_list()

  prove (word + rest).word_start(0) == 0
  prove (word + rest).word_end(1) == word.size
  prove (word + rest)[..word.size] == word and (word + rest)[word.size..] == rest
}

proof fn leading_space(line: [u8]) {
  require is_line(line)
  claim (" " + line).word_list() == line.word_list()

  end = line.word_end(1)
  prove line.word_start(0) == 0 and (" " + line).word_start(0) == 1
  prove (" " + line).word_end(2) == end + 1
  prove (" " + line)[1..end + 1] == line[..end] and (" " + line)[end + 1..] == line[end..]
}
