// The answers about a font as a whole, most of which an old file fills in.
import ../opentype/font_file { FontFile }
import ../setting/stand_ins { Genre }
import ./fillable { Fillable, is_hers }
import ./typed_heights { Height, TypedHeights, write_heights }

pub data Basics {
  // The fingerprint of the old file that she opened last.
  opened_file: u32? = none,
  em: Text = "1000",
  genre: Genre = :serif,
  // These are the old version's.
  ascender: Fillable = Fillable {},
  descender: Fillable = Fillable {},
  line_gap: Fillable = Fillable { text: "0" },
  // The width of .notdef.
  missing_width: Fillable = Fillable {},
}

pub fn Basics.height(self, height: Height) -> edit Fillable {
  match height {
    :ascender => @ascender
    :descender => @descender
    :line_gap => @line_gap
  }
}

pub fn Basics.old_heights(self) -> TypedHeights {
  TypedHeights { ascender: @ascender.text, descender: @descender.text, line_gap: @line_gap.text }
}

pub fn Basics.has_her_measurements(self) -> Bool {
  [@ascender, @descender, @line_gap, @missing_width].any(it => it.origin != :filled_in)
}

// Opening this old file has made these of the basics as they `were`.
pub spec fn Basics.is_filled_from(self, file: FontFile, were: Basics) -> Bool {
  @genre == were.genre
    // It never fills in one of her own. Nor can the next file, since that's still her own
    // afterward.
    and (every height: Height {
      if is_hers(were.height(height)) { @height(height) == were.height(height) }
    })
    and (if is_hers(were.missing_width) { @missing_width == were.missing_width })
    // It does fill in the others, unless she began on the heights before she opened a file.
    and (every height: Height {
      if not is_hers(were.height(height)) and not were.has_typed_heights_first() {
        @height(height).text == write_heights(file.font.heights).field(height)
      }
    })
    and (is_hers(were.missing_width) or @missing_width.text == "{file.font.missing_width}")
}

pub fn Basics.fill_from(edit self, file: FontFile) {
  claim @is_filled_from(file, old self)

  @opened_file = file.fingerprint()
  @em = "{file.font.em}"
  @missing_width.fill("{file.font.missing_width}")
  if @has_typed_heights_first() { return }

  fresh = write_heights(file.font.heights)
  @ascender.fill(fresh.ascender)
  @descender.fill(fresh.descender)
  @line_gap.fill(fresh.line_gap)
}

// She has typed in the heights as the page first had them, so the three are hers as a set.
fn Basics.has_typed_heights_first(self) -> Bool {
  blank = TypedHeights {}
  @old_heights() != blank
    and Height.all.all(height => @height(height).as_filled_in() == blank.field(height))
}

pub fn Basics.type_height(edit self, height: Height, text: Str) {
  claim @height(height).text == text and (text == "" or is_hers(@height(height)))
  claim every other: Height {
    other == height or @height(other) == (old self).height(other)
  }

  @height(height).type_in(text)
}

// What a comparison fills in is hers from then on.
pub fn Basics.take_compared(edit self, old_heights: TypedHeights, missing_width: Str) {
  claim @old_heights() == old_heights
    and @missing_width == Fillable { text: missing_width, origin: :compared }
  claim every height: Height { @height(height).origin == :compared }

  @ascender = Fillable { text: old_heights.ascender, origin: :compared }
  @descender = Fillable { text: old_heights.descender, origin: :compared }
  @line_gap = Fillable { text: old_heights.line_gap, origin: :compared }
  @missing_width = Fillable { text: missing_width, origin: :compared }
}
