// One version's line heights, as the form's three fields hold them.
import ../setting/font { Heights }

pub data TypedHeights { ascender: Text = "", descender: Text = "", line_gap: Text = "0" }

pub table Height | label: Str {
  ascender       | "ascender"
  descender      | "descender"
  line_gap       | "line gap"
}

pub fn TypedHeights.field(self, height: Height) -> edit Text {
  match height {
    :ascender => @ascender
    :descender => @descender
    :line_gap => @line_gap
  }
}

pub spec fn are_written(heights: Heights, typed: TypedHeights) -> Bool {
  typed.ascender == "{heights.ascender}"
    and typed.descender == "{-heights.descender}"
    and typed.line_gap == "{heights.line_gap}"
}

pub fn write_heights(heights: Heights) -> TypedHeights {
  claim are_written(heights, result)

  TypedHeights {
    ascender: "{heights.ascender}",
    descender: "{-heights.descender}",
    line_gap: "{heights.line_gap}",
  }
}
