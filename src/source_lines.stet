// Splits the text of a circuit into numbered lines of words.
import unicode

// `number` counts from 1, and `words` are those after the first.
pub data Line { number: Int, first_word: Text, words: List<Text> }

// Leaves out comments, and lines that have no words.
pub fn lines_of(text: Str) -> List<Line> {
  plain = text.trim_prefix("\u{feff}").replace("\r\n", "\n")
  var lines = List<Line>()
  for index, line in unicode.split_where(plain, is_line_break) {
    var words = words_before_comment(line)
    if words.is_empty() { continue }
    first_word = words.remove(0)
    lines.push(Line { number: index + 1, first_word, words })
  }

  lines
}

// A comment mustn't run on into what an editor shows as the next line.
fn is_line_break(char: Char) -> Bool {
  char is '\n' | '\r' | '\u{b}' | '\u{c}' | '\u{85}' | '\u{2028}' | '\u{2029}'
}

// A comment starts with a word, so that a pin can be called RESET#.
fn words_before_comment(line: Str) -> List<Text> {
  var words = List<Text>()
  for word in unicode.words(line) {
    if word.starts_with("#") { break }
    words.push(word)
  }

  words
}
