// Typical widths, which stand in for those that the designer hasn't given. They're the familiar
// proportions of Times, Helvetica and Courier, in thousandths of an em.
import ./font { Em, Font, Heights, Width }

// The form asks for this as the “closest style”. In the code, a style is one of a family's.
pub table Genre | label: Str {
  serif         | "Serif"
  sans          | "Sans serif"
  mono          | "Monospaced"
}

const serif_widths: List<(Int, Text)> = [
  (180, "'"),
  (200, "|"),
  (250, " ,."),
  (278, "/:;\\ijltíîï"),
  (333, "!()-I[]`fr‘’"),
  (389, "Js"),
  (408, "\""),
  (444, "?acez“”àáâäçèéêë"),
  (453, "¶"),
  (469, "^"),
  (480, "\{}"),
  (500, "#$*0123456789_bdghknopquvxy£€§†¤–«»ßñóôöøùúûü"),
  (541, "~"),
  (556, "FPS"),
  (564, "+<=>"),
  (611, "ELTZÉ"),
  (667, "BCRæ"),
  (722, "ADGHKNOQUVXYwœÄÖÜ"),
  (760, "©"),
  (778, "&m"),
  (833, "%"),
  (889, "M"),
  (921, "@"),
  (944, "W"),
  (1000, "—…"),
]

const sans_widths: List<(Int, Text)> = [
  (191, "'"),
  (222, "ijl‘’"),
  (260, "|"),
  (278, " !,./:;I[\\]ftíîï"),
  (333, "()-`r“”"),
  (334, "\{}"),
  (355, "\""),
  (389, "*"),
  (469, "^"),
  (500, "Jcksvxyzç"),
  (537, "¶"),
  (556, "#$0123456789?L_abdeghnopqu£€§†¤–«»àáâäèéêëñóôöùúûü"),
  (584, "+<=>~"),
  (611, "FTZßø"),
  (667, "&ABEKPSVXYÄÉ"),
  (722, "CDHNRUwÜ"),
  (737, "©"),
  (778, "GOQÖ"),
  (833, "Mm"),
  (889, "%æ"),
  (944, "Wœ"),
  (1000, "—…"),
  (1015, "@"),
]

pub fn stand_in(genre: Genre, em: Em) -> Font {
  var widths = Map<Char, Width>()
  for (width, chars) in if genre == :sans { sans_widths } else { serif_widths } {
    for char in chars.chars {
      widths[char] = scale(if genre == :mono { 600 } else { width }, em)
    }
  }

  heights = Heights {
    ascender: scale(800, em),
    descender: scale(200, em),
    line_gap: scale(200, em),
  }

  Font { em, widths, kerning: Map(), heights, missing_width: scale(600, em) }
}

fn scale(thousandths: Int, em: Em) -> Width { (thousandths * em + 500) / 1000 }

expect stand_in(:serif, 1000).advance('e') == 444
expect stand_in(:sans, 2048).advance('e') == 1139
expect stand_in(:mono, 1000).advance('i') == 600
