// Draws one version of a paragraph as measured boxes. The drawing has 1,000 units to the em.
import ../setting/stand_ins { Genre }
import ./galley { Galley, SetLine }

const em = 1000

// A column that's narrower than this leaves room to spare, or its type would be huge.
const least_room = 24 * em

// The room at the right for each line's width.
const margin = 3200

fn scaled(galley: Galley, units: Int) -> Int { units * em / galley.em }

pub view GalleyView(galley: Galley, title: Str, genre: Genre, is_cropped: Bool = false) {
  live edge = scaled(galley, galley.measure)
  live width = margin + if is_cropped { @edge } else { max(@edge, least_room) }
  live height = max(em, scaled(galley, galley.heights.total() * galley.lines.size))

  <figure class="galley face-{genre.name}">
    <figcaption>
      <b>{title}</b><span>{galley.lines.size.with_noun("line", "lines")}</span>
    </figcaption>
    <svg viewBox="0 0 {@width} {@height}" role="list" aria-label={title}>
      <rect class="column" width={@edge} height={@height}/>
      for number, line in galley.lines key number {
        top = scaled(galley, galley.heights.total() * number + galley.heights.line_gap / 2)
        <g
          class="line"
          class.rebroken={line.ends_elsewhere}
          role="listitem"
          aria-label={line.text}
          transform="translate(0 {top})"
        >
          <Boxes galley={galley} line={line}/>
          <text class="units" x={@edge + 500} y={scaled(galley, galley.heights.ascender)}>
            {line.width.with_commas()}
          </text>
        </g>
      }
      <line class="edge" x1={@edge} x2={@edge} y1="0" y2={@height}/>
    </svg>
  </figure>
}

view Boxes(galley: Galley, line: SetLine) {
  live baseline = scaled(galley, galley.heights.ascender)
  live body = scaled(galley, galley.heights.ascender + galley.heights.descender)

  <g aria-hidden="true">
    for at, sort in line.sorts key at {
      <rect
        class="sort is-{sort.mark.name}"
        class.moved={sort.has_moved}
        x={scaled(galley, sort.left)}
        width={scaled(galley, sort.width)}
        height={@body}
      />
    }
    // The letters come after all the boxes, since a tight pair's boxes overlap.
    for at, sort in line.sorts key at {
      <text
        class="letter"
        class.moved={sort.has_moved}
        x={scaled(galley, sort.left + sort.width / 2)}
        y={@baseline}
      >
        if sort.mark == :missing { "×" } else { "{sort.char}" }
      </text>
    }
  </g>
}
