// Reads a font's vertical metrics. There are three sets, and apps don't agree about which to use.
import ../setting/font { Heights }
import ./tables { Unreadable, from, int16, uint16 }

pub table MetricSet | label: Str {
  hhea              | "hhea"
  typo              | "typo"
  windows           | "Windows"
}

// The Windows set is unsigned, and the others are signed.
pub type Metric = Int where -32_768 <= it <= 65_535

// One set, just as the file has it.
pub data Metrics { ascender: Metric, descender: Metric, line_gap: Metric }

pub fn Metrics.heights(self) -> Heights {
  Heights { ascender: @ascender.abs(), descender: @descender.abs(), line_gap: max(0, @line_gap) }
}

pub data MetricSets {
  hhea: Metrics? = none,
  typo: Metrics? = none,
  windows: Metrics? = none,
  // The one that the font asks apps to use.
  preferred: MetricSet = :hhea,
}

pub fn MetricSets.get(self, set: MetricSet) -> Metrics? {
  claim result == if set == :hhea { @hhea } else if set == :typo { @typo } else { @windows }

  match set {
    :hhea => @hhea
    :typo => @typo
    :windows => @windows
  }
}

// The set that many Windows apps use.
pub fn MetricSets.in_windows_apps(self) -> MetricSet {
  if @preferred == :typo { :typo } else { :windows }
}

// A set's three numbers, to compare with another's. Only Windows writes a depth as positive.
pub fn MetricSets.signed(self, set: MetricSet) -> (Int, Int, Int)? {
  Metrics { ascender, descender, line_gap } = try @get(set)
  (ascender, if set == :windows { -descender } else { descender }, line_gap)
}

// A set that's missing or totals 0 can't be measured.
pub fn MetricSets.measure(self, set: MetricSet) -> Heights? {
  claim (result is not none)
    == (@get(set) is some(it) and (it.ascender != 0 or it.descender != 0 or it.line_gap > 0))
  claim if result is some(heights) and @get(set) is some(it) {
    heights.ascender == it.ascender.abs()
      and heights.descender == it.descender.abs()
      and heights.line_gap == max(0, it.line_gap)
  }

  heights = (try @get(set)).heights()
  if heights.total() == 0 { none } else { heights }
}

const use_typo_metrics = 0x80

pub fn read_metrics(hhea: [u8], os2: [u8]) -> MetricSets fails Unreadable {
  var sets = MetricSets { hhea: signed_set(from(hhea, 4)) }
  if os2.size >= 74 {
    sets.typo = signed_set(from(os2, 68))
    if (uint16(os2, 62) & use_typo_metrics) != 0 { sets.preferred = :typo }
  }

  if os2.size >= 78 {
    sets.windows = Metrics { ascender: uint16(os2, 74), descender: uint16(os2, 76), line_gap: 0 }
  }

  sets
}

fn signed_set(bytes: [u8]) -> Metrics fails Unreadable {
  Metrics { ascender: int16(bytes, 0), descender: int16(bytes, 2), line_gap: int16(bytes, 4) }
}
