// Finished interviews about made-up fonts, one for each kind of advice.
import ./answers { Answers, Row }
import ./basics { Basics }
import ./fillable { Fillable }
import ./interview { Interview, Naming }
import ./typed_heights { TypedHeights }

pub data WorkedCase { key title: Text, interview: Interview }

const tidier_g = Interview {
  naming: Naming { family: "Quayside", version: "1.002" },
  font: Answers { topics: [:shapes], redrawn: "the ear of the g, and the tail of the Q" },
}

const roomier_e = Interview {
  naming: Naming { family: "Marlowe Text", version: "2.000" },
  font: Answers {
    topics: [:shapes, :widths, :pairs],
    redrawn: "a more open e and g",
    rows: [
      Row { id: 1, topic: :widths, first: "e", before: "444", after: "458" },
      Row { id: 2, topic: :widths, first: "g", before: "500", after: "512" },
      Row { id: 3, topic: :pairs, first: "V", second: "e", before: "-70", after: "-95" },
    ],
  },
}

const overhaul = Interview {
  naming: Naming { family: "Tramway Sans", version: "1.400" },
  font: Answers {
    topics: [:widths, :heights, :removals],
    rows: [
      Row { id: 1, topic: :widths, first: "a", before: "556", after: "584" },
      Row { id: 2, topic: :widths, first: "l", before: "222", after: "270" },
      Row { id: 3, topic: :widths, first: "t", before: "278", after: "330" },
      Row { id: 4, topic: :removals, first: "§", before: "556" },
    ],
    basics: Basics {
      genre: :sans,
      ascender: Fillable { text: "800", origin: :typed },
      descender: Fillable { text: "-200", origin: :typed },
      line_gap: Fillable { text: "150", origin: :typed_over("0") },
      missing_width: Fillable { text: "750", origin: :typed },
    },
    new_heights: TypedHeights { ascender: "880", descender: "-240", line_gap: "150" },
  },
}

pub const worked_cases: List<WorkedCase> = [
  WorkedCase { title: "A tidier g", interview: tidier_g },
  WorkedCase { title: "A roomier e", interview: roomier_e },
  WorkedCase { title: "An overhaul", interview: overhaul },
]
