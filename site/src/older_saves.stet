// What earlier versions of the page saved, and every allowance that's made for it. The types that
// end in V1 are as they were saved, so don't change them.
import json { Json }
import ./advice/verdict { Delivery }
import ./comparison/line_heights { HeightSource }
import ./comparison/record { Comparison, Families }
import ./comparison/renames { Rename }
import ./examples/choice { Choice }
import ./family/roster { Roster }
import ./interview/answers { Answers, Row, Topic }
import ./interview/basics { Basics }
import ./interview/fillable { Fillable, Origin }
import ./interview/interview { Customers, Interview, Naming }
import ./interview/typed_heights { TypedHeights }
import ./opentype/cmap { CharMaps }
import ./opentype/font_file { FontFile }
import ./opentype/font_names { FontNames }
import ./opentype/glyphs { GlyphSet }
import ./opentype/metrics { MetricSets }
import ./setting/font { Font }
import ./setting/stand_ins { Genre }

pub data FaceV1 { name: Text, is_bold_or_italic: Bool }
pub data FontNamesV1 { menu: Text, style: Text, postscript: Text }

pub data FontFileV1 {
  family: Text,
  version: Text,
  face: FaceV1? = none,
  names: FontNamesV1? = none,
  maps: CharMaps? = none,
  font: Font,
  metrics: MetricSets = MetricSets {},
  glyphs: GlyphSet = GlyphSet {},
  outline_sum: u32,
  positioning_sum: u32 = 0,
  layout_sum: u32,
}

pub FontFileV1 is Json

// How much the page had read of a file when it saved it. Any of these can set the samples.
pub type Extent = whole | without_style | too_little_to_compare

pub fn upgrade_file(take saved: FontFileV1) -> FontFile {
  extent: Extent = if saved.names is none or saved.maps is none {
    :too_little_to_compare
  } else if saved.face is none {
    :without_style
  } else {
    :whole
  }

  FontFile {
    names: FontNames {
      family: saved.family,
      typographic_style: saved.face?.name else "",
      menu: saved.names?.menu else "",
      style: saved.names?.style else "",
      postscript: saved.names?.postscript else "",
    },
    version: saved.version,
    is_bold_or_italic: saved.face?.is_bold_or_italic == true,
    maps: saved.maps else CharMaps {},
    font: saved.font,
    metrics: saved.metrics,
    glyphs: saved.glyphs,
    outline_sum: saved.outline_sum,
    positioning_sum: saved.positioning_sum,
    layout_sum: saved.layout_sum,
    extent,
  }
}

// Whether she has to open this old file again, before it's compared alone or in a family.
pub table must_be_reopened(extent: Extent, is_in_family: Bool) -> Bool {
  :whole         | _     => false
  :without_style | false => false
  _              | _     => true
}

// What an old file had filled in. An answer that differed from this was hers.
pub data PrefilledV1 { old_heights: TypedHeights = TypedHeights {}, missing_width: Text = "" }

// One record held one font's interview, a family's shared part or one style's answers.
pub data AnswersV1 {
  topics: List<Topic> = [],
  family: Text = "",
  version: Text = "1.000",
  em: Text = "1000",
  genre: Genre = :serif,
  rows: List<Row> = [],
  old_heights: TypedHeights = TypedHeights {},
  new_heights: TypedHeights = TypedHeights {},
  height_source: HeightSource? = none,
  missing_width: Text = "",
  own_text: Text = "",
  delivery: Delivery = :by_choice,
  opened_file: u32? = none,
  compared_file: u32? = none,
  prefilled: PrefilledV1 = PrefilledV1 {},
  compared_families: Families = Families {},
  renames: List<Rename> = [],
  found_pairs: Bool? = none,
  redrawn: Text = "",
  added: Text = "",
  other: Text = "",
  new_version: Text = "",
  new_family: Text = "",
  example_choice: Choice? = none,
  roster: Roster? = none,
}

pub AnswersV1 is Json { genre as "style" }

pub fn upgrade_interview(take saved: AnswersV1) -> Interview {
  Interview {
    naming: Naming {
      family: saved.family,
      version: saved.version,
      new_family: saved.new_family,
      new_version: saved.new_version,
    },
    customers: Customers { own_text: saved.own_text, delivery: saved.delivery },
    example_choice: saved.example_choice,
    roster: saved.roster,
    font: upgrade_answers(saved),
  }
}

// The fields that this leaves out never counted in a style's answers.
pub fn upgrade_answers(take saved: AnswersV1) -> Answers {
  comparison = Comparison {
    old_file: saved.compared_file,
    found_pairs: saved.found_pairs,
    height_source: saved.height_source,
    families: saved.compared_families,
    renames: saved.renames,
  }

  basics = upgrade_basics(saved)
  Answers {
    topics: saved.topics,
    rows: saved.rows,
    new_heights: saved.new_heights,
    redrawn: saved.redrawn,
    added: saved.added,
    other: saved.other,
    basics,
    comparison: if comparison == Comparison {} { none } else { some(comparison) },
  }
}

fn upgrade_basics(saved: AnswersV1) -> Basics {
  (typed, prefilled) = (saved.old_heights, saved.prefilled.old_heights)
  var basics = Basics {
    opened_file: saved.opened_file,
    em: saved.em,
    genre: saved.genre,
    ascender: upgrade_fillable(typed.ascender, prefilled.ascender),
    descender: upgrade_fillable(typed.descender, prefilled.descender),
    line_gap: upgrade_fillable(typed.line_gap, prefilled.line_gap),
    missing_width: upgrade_fillable(saved.missing_width, saved.prefilled.missing_width),
  }

  if saved.compared_file is not none { basics.take_compared(typed, saved.missing_width) }
  basics
}

fn upgrade_fillable(text: Str, prefilled: Str) -> Fillable {
  origin: Origin = if text == prefilled {
    :filled_in
  } else if prefilled == "" {
    :typed
  } else {
    :typed_over(prefilled)
  }

  Fillable { text, origin }
}

// An earlier page didn't save what it found, so any pairs after its comparison are taken for that.
pub fn has_compared_pairs(answers: Answers) -> Bool {
  comparison = answers.comparison else return false
  comparison.found_pairs else (comparison.old_file is not none and answers.has_typed(:pairs))
}

// The answers and the file are saved apart, so the file may be left from before. Answers that an
// earlier page saved don't say which was `opened`.
pub fn last_opened(opened: u32?, saved: FontFile?) -> FontFile? {
  claim (result is not none)
    == (saved is some(file) and (opened is none or opened == file.fingerprint()))
  claim result is none or identical(result, saved)

  file = try saved
  if opened is some(fingerprint) and fingerprint != file.fingerprint() { return none }
  file
}
