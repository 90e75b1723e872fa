// What earlier versions of the page saved, and every allowance that's made for it. The types that
// end in V1 are as they were saved, so don't change them.
import json { Json }
import ./opentype/cmap { CharMaps }
import ./opentype/font_file { FontFile }
import ./opentype/font_names { FontNames }
import ./opentype/glyphs { GlyphSet }
import ./opentype/metrics { MetricSets }
import ./setting/font { Font }

pub data FaceV1 { name: Text, is_bold_or_italic: Bool }
pub data FontNamesV1 { menu: Text, style: Text, postscript: Text }

pub data FontFileV1 {
  family: Text,
  version: Text,
  face: FaceV1? = none,
  names: FontNamesV1? = none,
  maps: CharMaps? = none,
  font: Font,
  metrics: MetricSets = MetricSets {},
  glyphs: GlyphSet = GlyphSet {},
  outline_sum: u32,
  positioning_sum: u32 = 0,
  layout_sum: u32,
}

pub FontFileV1 is Json

// How much the page had read of a file when it saved it. Any of these can set the samples.
pub type Extent = whole | without_style | too_little_to_compare

pub fn upgrade_file(take saved: FontFileV1) -> FontFile {
  extent: Extent = if saved.names is none or saved.maps is none {
    :too_little_to_compare
  } else if saved.face is none {
    :without_style
  } else {
    :whole
  }

  FontFile {
    names: FontNames {
      family: saved.family,
      typographic_style: saved.face?.name else "",
      menu: saved.names?.menu else "",
      style: saved.names?.style else "",
      postscript: saved.names?.postscript else "",
    },
    version: saved.version,
    is_bold_or_italic: saved.face?.is_bold_or_italic == true,
    maps: saved.maps else CharMaps {},
    font: saved.font,
    metrics: saved.metrics,
    glyphs: saved.glyphs,
    outline_sum: saved.outline_sum,
    positioning_sum: saved.positioning_sum,
    layout_sum: saved.layout_sum,
    extent,
  }
}

// Whether she has to open this old file again, before it's compared alone or in a family.
pub table must_be_reopened(extent: Extent, is_in_family: Bool) -> Bool {
  :whole         | _     => false
  :without_style | false => false
  _              | _     => true
}

// The answers and the file are saved apart, so the file may be left from before. Answers that an
// earlier page saved don't say which was `opened`.
pub fn last_opened(opened: u32?, saved: FontFile?) -> FontFile? {
  claim (result is not none)
    == (saved is some(file) and (opened is none or opened == file.fingerprint()))
  claim result is none or identical(result, saved)

  file = try saved
  if opened is some(fingerprint) and fingerprint != file.fingerprint() { return none }
  file
}
