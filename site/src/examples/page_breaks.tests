import ../advice/release { Release }
import ../setting/fixtures { small_font }
import ../setting/font { Heights }

test "a page breaks elsewhere when the line height changes, however little" {
  was = small_font().heights
  taller = Release(small_font(), [:heights(was, Heights { ..was, line_gap: 201 })])
  shorter = Release(small_font(), [:heights(was, Heights { ..was, line_gap: 0 })])
  expect find_page_break(taller) == PageBreak { depth: 48_000, before: 40, after: 39 }
  expect find_page_break(shorter) == PageBreak { depth: 40_000, before: 33, after: 40 }
  expect find_page_break(Release(small_font(), [])) is none
}
