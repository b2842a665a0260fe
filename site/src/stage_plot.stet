// A sketch of the orchestra for one piece, with a dot for each player. A section keeps its place
// from piece to piece, so that a change stands out.
import ../../share/families { Family }
import ../../src/lineup { Line }
import ./wedges { Wedge }

table area_of(family: Family) -> Wedge {
  :soloists   => Wedge { inner: 0.0, outer: 64.0 }
  :strings    => Wedge { inner: 64.0, outer: 180.0 }
  :keyboards  => Wedge { inner: 180.0, outer: 238.0, to: 50.0 }
  :woodwind   => Wedge { inner: 180.0, outer: 238.0, from: 50.0 }
  :percussion => Wedge { inner: 238.0, outer: 296.0, to: 70.0 }
  :brass      => Wedge { inner: 238.0, outer: 296.0, from: 70.0 }
}

pub view StagePlot(lines: List<Line>) {
  <svg class="plot" viewBox="-300 -300 600 304" role="img" aria-label="The players in each section">
    for family in Family.all key family {
      members = lines.filter(line => line.family == family)
      for position, line in members {
        <SectionWedge line={line} wedge={area_of(family).slice(position, members.size)}/>
      }
    }
  </svg>
}

view SectionWedge(line: Line, wedge: Wedge) {
  live players = line.entry?.answer.needs.players
  live dots = wedge.dots(@players else 0)
  live center = wedge.center()

  <g
    class="family-{line.family.name}"
    class.is-blank={@players is none}
    class.is-tacet={@players == 0}
  >
    <path d={wedge.outline()}/>
    <SectionName name={line.section} wedge={wedge}/>
    for i, dot in @dots.centers key i { <circle cx={dot.x} cy={dot.y} r={@dots.radius}/> }
    if @players is none {
      <text class="unknown" x={@center.x} y={@center.y}>"?"</text>
    }
  </g>
}

view SectionName(name: Str, wedge: Wedge) {
  live at = wedge.label_point()

  // A letter is a little over half as wide as the font is high.
  live size = min(13.0, wedge.label_room() / (0.56 * F64(name.char_count())))

  <text font-size={@size} transform="translate({@at.x} {@at.y}) rotate({wedge.angle() - 90.0})">
    {name}
  </text>
}
