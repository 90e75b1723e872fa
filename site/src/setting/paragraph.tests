fn words_of(text: Str) -> List<Text> {
  paragraph = Paragraph(text)
  List.filled_by(paragraph.words.size, at => paragraph.quote(at, at))
}

expect words_of("") == []
expect words_of(" \n ") == []
expect words_of("  café \t au\nlait ") == ["café", "au", "lait"]
expect words_of("hand-set type—at -5 -- so") == ["hand-", "set", "type—", "at", "-5", "--", "so"]
expect words_of("10\u{a0}pt type") == ["10\u{a0}pt", "type"]
expect Paragraph("a  well-made\nbook").quote(0, 3) == "a well-made book"

test "the words hold every character but the spaces, in order" (text: Text) {
  expect words_of(text).join("") == text.words().list().join("")
}
