import json
import ../opentype/designs { Design, Drawing }
import ../opentype/font_file { read_font_file }
import ./answers { Answers }

type Step = open(file: u8) | retype(field: u8, text: u8)

// The ascender, descender, line gap and .notdef of three files, the last of which has no line gap.
const measurements: List<List<Int>> = [
  [800, -200, 90, 700],
  [900, -300, 90, 500],
  [800, -250, 0, 700],
]

fn file_with(units: [Int]) -> FontFile {
  read_font_file(
    Design { glyphs: [Drawing { char: none, width: units[3] }], hhea: units[..3] }.file()
  )
}

const blanks: List<Text> = ["", "", "0", ""]

// A slow model, which is how an earlier page kept these: one that differs from `prefilled` is hers.
data Model { texts: List<Text> = blanks, prefilled: List<Text> = blanks }

fn Model.open(edit self, units: [Int]) {
  began_first = @prefilled[..3] == blanks[..3] and @texts[..3] != blanks[..3]
  for at in (if began_first { 3 } else { 0 })..4 {
    if @texts[at] != @prefilled[at] { continue }
    @texts[at] = "{units[at]}"
    @prefilled[at] = "{units[at]}"
  }
}

fn Model.retype(edit self, at: Int, text: Str) {
  @texts[at] = text
  if @prefilled[at] == text { @prefilled[at] = "" }
}

fn members(texts: [Text]) -> Text {
  heights = json.fill(`{"ascender":?,"descender":?,"line_gap":?}`, texts[0], texts[1], texts[2])
  `"old_heights":` + heights + `,"missing_width":` + json.quote(texts[3])
}

// As today's page reads what that one would have saved.
fn Model.upgraded(self) -> Basics {
  json.decode<Answers>(`{` + members(@texts) + `,"prefilled":{` + members(@prefilled) + `}}`).basics
}

test "whatever she types and opens, the measurements are as an earlier page had and saved them" (
  steps: List<Step>,
) {
  files = measurements.map(units => file_with(units))
  var basics = Basics {}, model = Model {}
  for step in steps {
    match step {
      :open(file) => {
        basics.fill_from(files[file % 3])
        model.open(measurements[file % 3])
      }
      :retype(field, choice) => {
        at = Int(field % 4)
        text = measurements.get(choice % 4).map(units => "{units[at]}") else ""
        if at == 3 {
          basics.missing_width.type_in(text)
        } else {
          basics.type_height(Height.all[at], text)
        }

        model.retype(at, text)
      }
    }

    expect Height.all.map(it => basics.height(it).text) + [basics.missing_width.text] == model.texts
    expect basics.has_her_measurements() == (model.texts != model.prefilled)
    expect model.upgraded() == Basics { ..basics, opened_file: none, em: "1000" }
  }
}
