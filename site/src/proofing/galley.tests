import ../advice/release { Change }
import ../setting/fixtures { small_font }
import ../setting/font { Pair }

fn galley(change: Change, version: BeforeOrAfter, text: Str) -> Galley {
  Galley(Release(small_font(), [change]), version, Paragraph(text), 0)
}

fn marks(change: Change, version: BeforeOrAfter) -> List<Mark> {
  galley(change, version, "aab").lines[0].sorts.map(sort => sort.mark)
}

test "each box is as wide as its character, and a tight pair overlaps" {
  line = galley(:width('a', 500, 510), :after, "ab a").lines[0]
  expect line.sorts.map(it => (it.left, it.width))
    == [(0, 510), (490, 600), (1060, 250), (1310, 510)]
  expect line.width == 1820
}

test "only the characters that changed are marked" {
  expect marks(:width('a', 500, 510), :before) == [:changed, :changed, :plain]
  expect marks(:spacing(Pair { left: 'a', right: 'b' }, -20, 0), :after)
    == [:plain, :changed, :changed]
  expect marks(:removal('b', 600), :before) == [:plain, :plain, :changed]
  expect marks(:removal('b', 600), :after) == [:plain, :plain, :missing]
}

test "a word that drops is marked in both versions" {
  // The column is 12,000 units, which held 16 of these words and now holds 15.
  before = galley(:width('a', 500, 520), :before, "a ".repeat(17)).lines
  after = galley(:width('a', 500, 520), :after, "a ".repeat(17)).lines
  expect before.map(line => (line.width, line.ends_elsewhere)) == [(11_750, true), (500, false)]
  expect before[0].sorts.filter(sort => sort.has_moved).map(sort => sort.left) == [11_000, 11_250]
  expect after[0].sorts.all(sort => not sort.has_moved)
  expect after[1].sorts.map(sort => sort.has_moved) == [true, true, false]
}
