import ../opentype/designs { Design }
import ./choosing { new_side, old_side }
import ./families { bolder_e, four_styles, liberation, picked }

fn side_of(designs: [Design]) -> Side { new_side(picked(designs), Map()) }

test "each matched style is compared with its own old file" {
  (old_files, new_files) = (picked(four_styles()), picked(bolder_e()[..3]))
  (before, after) = (old_side(old_files, none), new_side(new_files, Map()))
  interview = compare_sides(Interview {}, before, after)
  found = compare_styles(interview, by_file_key(old_files, before), by_file_key(new_files, after))

  expect found.size == 3
  for (style, old_at, new_at) in [("regular", 0, 1), ("bold", 2, 2), ("bolditalic", 3, 0)] {
    expect found[answers_key(before[style], after[style])]
      == compare_files(old_files[old_at].font_file, new_files[new_at].font_file)
  }
}

test "the new version is filled in if it's above every old one" {
  (thousandths, filled) = each((1080, ""), (2000, ""), (2001, "2.001"), (10_000, "10.000"))
  before = side_of([liberation("Bold"), Design { ..liberation("Italic"), thousandths: 2000 }])
  after = side_of([Design { ..liberation("Bold"), thousandths }, liberation("Regular")])
  interview = compare_sides(Interview { naming: Naming { new_version: "7" } }, before, after)
  expect (interview.naming.version, interview.naming.new_version) == ("2.000", filled)
}

test "the new name is filled in if the renamed files agree" {
  (family, filled) = each(("liberation serif", "Jetty"), ("", "Jetty"), ("Wharf", ""))
  after = side_of([
    Design { ..liberation("Bold"), family: "Jetty" },
    Design { ..liberation("Italic"), family },
  ])
  expect compare_sides(Interview {}, side_of(four_styles()), after).naming.new_family == filled
}

test "only what she typed or compared counts as her own answers" {
  opened = side_of(four_styles())
  var interview = Interview {}
  if each(false, true) {
    interview.describe_font(picked([liberation("Bold")])[0].font_file)
  }

  interview.customers.own_text = "Dear Sir"
  open_old_side(edit interview, opened)
  expect not has_own_answers(interview, opened)
  expect has_own_answers(
    Interview { ..interview, naming: Naming { ..interview.naming, family: "Jetty" } },
    opened,
  )
  expect has_own_answers(
    Interview { ..interview, font: Answers { ..interview.font, topics: [:shapes] } },
    opened,
  )
  expect has_own_answers(compare_sides(interview, opened, opened), opened)
}

test "the same old files change nothing, in whatever order" {
  opened = side_of(four_styles())
  var earlier = compare_sides(Interview {}, opened, opened)
  earlier.naming.family = "Jetty"
  var interview = copy earlier
  open_old_side(edit interview, side_of(four_styles().reversed()))
  expect interview == earlier
}
