import ../setting/fixtures { small_font }

test "the old version takes the old measurements, and the new one the new" {
  taller = Heights { ascender: 900, descender: 250, line_gap: 100 }
  release = Release(small_font(), [
    :width('a', 510, 530),
    :spacing(Pair { left: 'b', right: 'a' }, -5, -15),
    :heights(Heights { ..taller, ascender: 700 }, taller),
  ])

  expect (release.before.advance('a'), release.after.advance('a')) == (510, 530)
  expect (release.before.kern('b', 'a'), release.after.kern('b', 'a')) == (-5, -15)
  expect (release.before.heights.total(), release.after.heights.total()) == (1050, 1250)
  expect (release.after.advance('b'), release.after.kern('a', 'b')) == (600, -20)
}

test "a width that's the same in both versions is used, but isn't a change" {
  release = Release(small_font(), [:width('a', 480, 480)])
  expect release.changes.is_empty()
  expect (release.before.advance('a'), release.after.advance('a')) == (480, 480)
}

test "a removed character takes its pairs with it" {
  release = Release(small_font(), [:removal('b', 610)])
  expect release.removed() == ['b']
  expect (release.before.advance('b'), release.after.advance('b')) == (610, 700)
  expect (release.before.kern('a', 'b'), release.before.kern('b', ' ')) == (-20, -30)
  expect (release.after.kern('a', 'b'), release.after.kern('b', ' ')) == (0, 0)
}

test "a pair that's listed after its character's removal goes too" {
  pair = Pair { left: 'a', right: 'b' }
  release = Release(small_font(), [:removal('b', 600), :spacing(pair, -20, -40)])
  expect release.after.kern('a', 'b') == 0
}
