// Compares the vertical metrics of two font files, set by set.
import ../opentype/metrics { MetricSet, MetricSets }
import ../setting/font { Heights }

// Which set of each file is compared. They differ if only one of the files asks for typo.
pub data HeightSource { before: MetricSet, after: MetricSet }

pub data HeightChange { source: HeightSource, before: Heights, after: Heights }

// A tie goes to the earliest of these.
fn sources(before: MetricSets, after: MetricSets) -> List<HeightSource> {
  [
    HeightSource { before: before.preferred, after: after.preferred },
    HeightSource { before: :hhea, after: :hhea },
    HeightSource { before: :typo, after: :typo },
    HeightSource { before: :windows, after: :windows },
    HeightSource { before: before.in_windows_apps(), after: after.in_windows_apps() },
  ]
}

// Five sources are compared, so any other comes after them all.
const unranked = 5

// A source's place in the order that settles a tie.
spec fn rank(source: HeightSource, before: MetricSets, after: MetricSets) -> Int {
  if source.before == before.preferred and source.after == after.preferred { return 0 }
  match (source.before, source.after) {
    (:hhea, :hhea) => 1
    (:typo, :typo) => 2
    (:windows, :windows) => 3
    (:typo, :windows) if before.preferred == :typo and after.preferred != :typo => 4
    (:windows, :typo) if before.preferred != :typo and after.preferred == :typo => 4
    else => unranked
  }
}

pub spec fn HeightChange.is_between(self, before: MetricSets, after: MetricSets) -> Bool {
  rank(@source, before, after) < unranked
    and before.measure(@source.before) == @before
    and after.measure(@source.after) == @after
    and @before != @after
}

// Its total changes by a larger share than the other's does.
spec fn HeightChange.exceeds(self, other: HeightChange) -> Bool {
  opaque
  (@after.total() - @before.total()).abs() * other.before.total()
    > (other.after.total() - other.before.total()).abs() * @before.total()
}

pub spec fn HeightChange.is_largest(self, before: MetricSets, after: MetricSets) -> Bool {
  @is_between(before, after)
    and (every other: HeightChange {
      if other.is_between(before, after) { @beats(other, before, after) }
    })
}

spec fn HeightChange.beats(
  self,
  other: HeightChange,
  before: MetricSets,
  after: MetricSets,
) -> Bool {
  is_later = rank(@source, before, after) > rank(other.source, before, after)
  not other.exceeds(self) and (if is_later { @exceeds(other) })
}

proof fn shares_are_ordered(high: HeightChange, middle: HeightChange, low: HeightChange) {
  claim not high.exceeds(high)
  claim if high.exceeds(middle) and not low.exceeds(middle) and low.before.total() > 0 {
    high.exceeds(low) and not low.exceeds(high)
  }
}

// Of the sets that differ, the one whose total changes by the largest share of its old total.
pub fn largest_change(before: MetricSets, after: MetricSets) -> HeightChange? {
  claim if result is some(change) { change.is_largest(before, after) }
  claim if result is none {
    every change: HeightChange { not change.is_between(before, after) }
  }

  var largest: HeightChange? = none
  for at, source in sources(before, after) {
    invariant if largest is some(it) {
      it.is_between(before, after) and rank(it.source, before, after) < at
    }

    invariant every other: HeightChange {
      if other.is_between(before, after) and rank(other.source, before, after) < at {
        largest is some(it) and it.beats(other, before, after)
      }
    }

    change = measure_change(before, after, source) else continue
    if largest is some(earlier) and not change.outweighs(earlier) { continue }
    prove every other: HeightChange {
      if largest is some(it) and other.is_between(before, after) and not other.exceeds(it) {
        change.exceeds(other) and not other.exceeds(change)
      }
    } by {
      shares_are_ordered(change, largest else change, other)
    }

    largest = change
  }

  largest
}

pub spec fn is_unmeasured(source: HeightSource, before: MetricSets, after: MetricSets) -> Bool {
  (was, now) = (before.measure(source.before), after.measure(source.after))
  rank(source, before, after) < unranked
    and before.signed(source.before) != after.signed(source.after)
    and (was is none or now is none or was == now)
}

// Whether a set differs in a way that has no size, as when it's missing from one file.
pub fn has_unmeasured_heights(before: MetricSets, after: MetricSets) -> Bool {
  claim result == (any source: HeightSource { is_unmeasured(source, before, after) })

  sources(before, after).any(source => {
    before.signed(source.before) != after.signed(source.after)
      and measure_change(before, after, source) is none
  })
}

// The ways in which apps choose a font's heights.
pub type App = always(MetricSet) | as_asked | windows_unless_typo

spec fn App.choose(self, sets: MetricSets) -> MetricSet {
  match self {
    :always(set) => set
    :as_asked => sets.preferred
    :windows_unless_typo => if sets.preferred == :typo { :typo } else { :windows }
  }
}

// The harm to rule out: some app sets its lines at other heights, and nothing is found.
pub proof fn no_app_is_overlooked(before: MetricSets, after: MetricSets, app: App) {
  require largest_change(before, after) is none and not has_unmeasured_heights(before, after)
  claim before.measure(app.choose(before)) == after.measure(app.choose(after))

  source = HeightSource { before: app.choose(before), after: app.choose(after) }
  if before.measure(source.before) is some(was) and after.measure(source.after) is some(now) {
    prove not HeightChange { source, before: was, after: now }.is_between(before, after)
  }
}

// Another: one set's numbers differ in the two files, and nothing is found.
pub proof fn no_set_is_overlooked(before: MetricSets, after: MetricSets, set: MetricSet) {
  claim before.get(set) == after.get(set)
    or largest_change(before, after) is not none
    or has_unmeasured_heights(before, after)

  if largest_change(before, after) is none and not has_unmeasured_heights(before, after) {
    no_app_is_overlooked(before, after, :always(set))
  }
}

fn measure_change(before: MetricSets, after: MetricSets, source: HeightSource) -> HeightChange? {
  (was, now) = (try before.measure(source.before), try after.measure(source.after))
  if was == now { none } else { HeightChange { source, before: was, after: now } }
}

// The shares are multiplied out, so that nothing is rounded.
fn HeightChange.outweighs(self, other: HeightChange) -> Bool {
  claim result == @exceeds(other)

  @units() * other.before.total() > other.units() * @before.total()
}

fn HeightChange.units(self) -> Int { (@after.total() - @before.total()).abs() }
