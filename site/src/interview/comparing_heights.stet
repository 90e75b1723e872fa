// Compares the vertical metrics of two font files, set by set.
import ../opentype/metrics { MetricSet, MetricSets }
import ../setting/font { Heights }

// Which set of each file is compared. They differ if only one of the files asks for typo.
pub data HeightSource { before: MetricSet, after: MetricSet }

pub data HeightChange { source: HeightSource, before: Heights, after: Heights }

// A tie goes to the earliest of these.
fn sources(before: MetricSets, after: MetricSets) -> List<HeightSource> {
  [
    HeightSource { before: before.preferred, after: after.preferred },
    HeightSource { before: :hhea, after: :hhea },
    HeightSource { before: :typo, after: :typo },
    HeightSource { before: :windows, after: :windows },
  ]
}

// Of the sets that differ, the one whose total changes by the largest share of its old total.
pub fn largest_change(before: MetricSets, after: MetricSets) -> HeightChange? {
  var largest: HeightChange? = none
  for source in sources(before, after) {
    change = measure_change(before, after, source) else continue
    if largest is some(earlier) and not change.outweighs(earlier) { continue }
    largest = change
  }

  largest
}

// Whether a set differs in a way that has no size, as when it's missing from one file.
pub fn has_unmeasured_heights(before: MetricSets, after: MetricSets) -> Bool {
  sources(before, after).any(source => {
    before.get(source.before) != after.get(source.after)
      and measure_change(before, after, source) is none
  })
}

fn measure_change(before: MetricSets, after: MetricSets, source: HeightSource) -> HeightChange? {
  (was, now) = (try before.measure(source.before), try after.measure(source.after))
  if was == now { none } else { HeightChange { source, before: was, after: now } }
}

// The shares are multiplied out, so that nothing is rounded.
fn HeightChange.outweighs(self, other: HeightChange) -> Bool {
  @units() * other.before.total() > other.units() * @before.total()
}

fn HeightChange.units(self) -> Int { (@after.total() - @before.total()).abs() }
