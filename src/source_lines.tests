test "blank lines and comments are left out, but still counted" {
  expect lines_of("# Lamp\n\ntitle  A lamp # red\n \nclear\n") == [
    Line { number: 3, first_word: "title", words: ["A", "lamp"] },
    Line { number: 5, first_word: "clear", words: [] },
  ]
}
