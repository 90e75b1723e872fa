import ../setting/fixtures { small_font }
import ../setting/font { Pair, Width }
import ./survey { Outcome, Trial }

fn trial(moved: Int, is_private: Bool = false) -> Trial {
  outcomes = List.filled_by(100, at => if at < moved { Outcome.moved } else { Outcome.same })
  Trial { title: "Sample", paragraph: Paragraph("¶ a"), outcomes, is_private }
}

// The verdict, if a sample with a pilcrow in it moves in this many of its hundred columns.
fn verdict(changes: [Change], moved: Int = 0, delivery: Delivery = :by_choice) -> Verdict {
  judge(Release(small_font(), changes), Survey { trials: [trial(moved)] }, delivery)
}

fn heights(ascender: Width, descender: Width) -> Change {
  :heights(
    Heights { ascender: 800, descender: 200, line_gap: 0 },
    Heights { ascender, descender, line_gap: 0 },
  )
}

expect verdict([]) == Verdict { advice: :quiet_fix, findings: [] }

test "the smallest change needs a warning, though every sample survives" {
  expect verdict([:width('a', 500, 501)]) == Verdict { advice: :warning, findings: [:widths(1)] }
  expect verdict([:spacing(Pair { left: 'a', right: 'a' }, 0, -1)]).findings == [:pairs(1)]
  expect verdict([:removal('¤', 700)]).advice == :warning
  expect verdict([:unmeasured]).advice == :warning
  expect verdict([heights(801, 199)]).advice == :warning
}

test "reflow calls for a new name from 30% of the layouts, or 15% if it's automatic" {
  wider = Change.width('a', 500, 520)
  expect verdict([wider], moved: 29).advice == :warning
  expect verdict([wider], moved: 30).advice == :new_name
  expect verdict([wider], moved: 14, delivery: :automatic).advice == :warning
  expect verdict([wider], moved: 15, delivery: :automatic).advice == :new_name
}

test "her text is left out of the share only if that makes it larger" {
  hers = trial(20, is_private: true)
  expect reflow(Survey { trials: [hers, trial(21)] }) == [:reflow(21, 100, true)]
  expect reflow(Survey { trials: [hers, trial(20)] }) == [:reflow(40, 200, false)]
  expect reflow(Survey { trials: [hers, trial(0)] }) == [:reflow(20, 200, false)]
  expect reflow(Survey { trials: [hers] }) == [:reflow(20, 100, false)]
}

test "line height calls for a new name from 5% either way, or 2% if it's automatic" {
  expect verdict([heights(849, 200)]).advice == :warning
  expect verdict([heights(850, 200)]).advice == :new_name
  expect verdict([heights(800, 150)]).advice == :new_name
  expect verdict([heights(819, 200)], delivery: :automatic).advice == :warning
  expect verdict([heights(820, 200)], delivery: :automatic).advice == :new_name
}

test "removing an everyday character, or one that a sample uses, calls for a new name" {
  char: Char = each('a', 'ł', 'ж', '7', '&', ' ', '’', '€', '\u{301}', '¶')
  expect verdict([:removal('¤', 500), :removal(char, 500)])
    == Verdict { advice: :new_name, findings: [:everyday_removed([char]), :rare_removed(['¤'])] }
}

// Connectors such as the underscore count as parts of words.
fn is_separating(char: Char) -> Bool {
  category = unicode.category(char)
  category.label.starts_with("P") and category != :connector_punctuation
}

// The claim on a new name shares `is_everyday` with the code, so every character is tried here.
test "each letter, digit and everyday mark is everyday, and no other punctuation is" {
  set_time_limit(120s)
  marks = "\u{a0}‘’‚‛“”„«»–—…¡¿€£¥"
  other_scripts = [
    0x589, 0x5be, 0x60c, 0x61b, 0x61f, 0x6d4, 0x964, 0xf0b, 0x104b, 0x1362, 0x17d4, 0x3001, 0x3002,
    0x300c, 0x300d, 0xff01, 0xff08, 0xff09, 0xff0c, 0xff1a, 0xff1b, 0xff1f,
  ]
  for code in 0..=0x10_ffff {
    char = Char.of(u32(code)) else continue
    if unicode.is_letter(char)
        or 32 <= code < 127
        or marks.contains("{char}")
        or other_scripts.has(code) {
      expect is_everyday(char)
    } else if code < 0x100 or 0x2010 <= code <= 0x203e or is_separating(char) {
      expect not is_everyday(char)
    }
  }
}
