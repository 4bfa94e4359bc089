// What the diagram's and the script's files have in common: lines of words, with # for comments.
import unicode

// Times, durations and counts in the files. The limit keeps their sums far from overflow.
const max_number = 1_000_000_000

pub data Line { number: Int, words: List<Text> } where words.size > 0

// `line` is none for a mistake in the file as a whole.
pub data Mistake { line: Int?, message: Text }

// Returns the lines that have any words. A line ends at LF, at CR LF or at a CR alone.
pub fn split(text: Str) -> List<Line> {
  plain = text.trim_prefix("\u{feff}").replace("\r\n", "\n").replace("\r", "\n")
  var lines = List<Line>()
  for index, line in plain.lines() {
    (written, comment) = cut_comment(line)
    var words = List<Text>()
    for word in unicode.split_where(written, separates_words) {
      if word.is_empty() { continue }

      // Words end up in the report, so they mustn't be able to control a terminal.
      if word.char_list().any(char => char.is_unsafe_to_print()) {
        fail Mistake { line: index + 1, message: "a word has a control character in it" }
      }

      words.push(word)
    }

    if comment.char_list().any(may_look_like_line_end) {
      fail Mistake {
        line: index + 1,
        message: "a comment has a line break in it, but only LF or CR ends a line",
      }
    }

    if not words.is_empty() { lines.push(Line { number: index + 1, words }) }
  }

  lines
}

// A comment begins at the first # that begins a word. It's empty if the line has none.
fn cut_comment(line: Str) -> (Str, Str) {
  var is_between_words = true
  for (at, char) in unicode.char_indices(line) {
    if char == '#' and is_between_words { return (line[..at], line[at..]) }
    is_between_words = separates_words(char)
  }

  (line, "")
}

// An editor may show what follows one of these as a line of its own, which a comment would swallow.
fn may_look_like_line_end(char: Char) -> Bool {
  char is '\u{b}' | '\u{c}' | '\u{85}' | '\u{2028}' | '\u{2029}'
}

// Text that's pasted from an email may have any of Unicode's spaces.
fn separates_words(char: Char) -> Bool {
  char is '\t' | '\u{c}' or unicode.category(char) is :space_separator
}

pub fn Line.mistake(self, message: Str) -> Mistake { Mistake { line: @number, message } }

pub fn Line.number_from(self, word: Str, least: Int) -> Int {
  if word.parse_digits(10) is some(number) and least <= number <= max_number { return Int(number) }
  fail @mistake("expected a number from {least} to {max_number.with_commas()}, but found {word}")
}

test "comments, blank lines and a byte-order mark are left out" {
  expect split("\u{feff}a  b # c\r\n\n  # d\n\te#f")
    == [Line { number: 1, words: ["a", "b"] }, Line { number: 4, words: ["e#f"] }]
}

expect split("a\nb\u{1b}[0m") fails Mistake { line: 2, .. }

test "a form feed separates words, but no other break that isn't a line end does" {
  expect split("a\u{c}b\u{c}# c") == [Line { number: 1, words: ["a", "b"] }]
  expect split("a{each("\u{b}", "\u{85}", "\u{2028}", "\u{2029}")}b") fails Mistake { line: 1, .. }
}

test "each line has its own words and number, whatever ends it and the lines around it" {
  var text = "", expected = List<Line>()
  for number in 1..=3 {
    written = each("", "a b", "a b # c", "# c")
    end = each("\n", "\r\n", "\r")
    if text.ends_with("\r") and written + end == "\n" { return }  // That would be one CR LF.

    text += written + end
    if written.starts_with("a b") { expected.push(Line { number, words: ["a", "b"] }) }
  }

  expect split(text + "d") == expected + [Line { number: 4, words: ["d"] }]
}

test "a comment is a mistake exactly if it holds a break that isn't a line end" {
  (before, after) = each(("#", "b"), ("a # b", ""), ("a#\u{c}#\u{a0}", " # b"))
  for code in 0..=0x3000 {
    char = Char.of(u32(code)) else panic("it's below the surrogates")
    if char is '\n' | '\r' { continue }

    // Any white space that doesn't just move along the line may be shown as a new one.
    is_break = char.is_space() and char != '\t' and unicode.category(char) is not :space_separator
    text = "a\n{before}{char}{after}\nc"
    if is_break {
      expect split(text) fails Mistake { line: 2, .. }
    } else {
      expect split(text) == split("a\n{before}\nc")
    }
  }
}
