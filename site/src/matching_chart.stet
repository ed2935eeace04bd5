// Draws each requirement across from the piece that satisfies it. The teacher's other ticks are
// dashed lines, so a shortage shows as several lines that meet at one piece.
import icons { Icon }
import ../../share/assessment { Assessment, Match }
import ../../share/direction { isolated }
import ../../share/repertoire { Piece }

// A line from the requirement in one row to the piece in another, or in the same.
data Link { from: Int, to: Int, is_competing: Bool }

pub view MatchingChart(assessment: Assessment, pieces: [Piece]) {
  live extras = pieces.filter(piece => assessment.counted_as(piece.id) is none)
  live piece_rows = assessment.matches.map(it => copy it.piece) + @extras.map(it => some(copy it))
  live links = links_between(assessment.matches, @piece_rows)

  <div class="chart">
    <svg
      viewBox="0 0 100 {@piece_rows.size * row_height}"
      preserveAspectRatio="none"
      aria-hidden="true"
    >
      for link in @links key (link.from, link.to) {
        <path
          d={curve(link)}
          class.counted={link.from == link.to}
          class.competing={link.is_competing}
        />
      }
    </svg>
    <ul aria-label="What satisfies each requirement">
      for found in assessment.matches key found.requirement.id { <MatchRow found={found}/> }
      for piece in @extras {
        <li class="extra">
          <span class="chart-requirement">"Extra"</span><PieceBox piece={piece}/>
        </li>
      }
    </ul>
  </div>
  if not @links.is_empty() {
    <p class="legend">
      <span class="counted">"Counts for it"</span>
      <span>"Also ticked"</span>
      if @links.any(link => link.is_competing) { <span class="competing">"Competing"</span> }
    </p>
  }
}

view MatchRow(found: Match) {
  live wording = found.requirement.wording

  <li class.competing={found.is_competing}>
    <span class="chart-requirement" data-tip="{isolated(@wording.name)}. {@wording.guidance}">
      <Icon name={if found.piece is none { icons.circle_dashed } else { icons.circle_check }}/>
      <span>{@wording.name}</span>
    </span>
    if found.piece is some(piece) {
      <PieceBox piece={piece}/>
    } else {
      <span
        class="chart-piece missing"
        data-tip={if not @wording.guidance.is_blank() { @wording.guidance }}
      >
        <span>"Needs a piece"</span>
        <small>{@wording.guidance}</small>
      </span>
    }
  </li>
}

view PieceBox(piece: Piece) {
  <span class="chart-piece" data-tip={piece.name()}>
    <span>{piece.details.title}</span>
    <small>{piece.details.composer}</small>
  </span>
}

fn links_between(matches: [Match], piece_rows: [Piece?]) -> List<Link> {
  var links = List<Link>()
  for from, found in matches {
    for to, row in piece_rows {
      if row is some(piece) and piece.ticks.has(found.requirement.id) {
        links.push(Link { from, to, is_competing: found.is_competing })
      }
    }
  }

  links
}

// This is in the drawing's own units. It's stretched to fit the rows, which are all of one height.
const row_height = 10

fn curve(link: Link) -> Text {
  start = link.from * row_height + row_height / 2
  end = link.to * row_height + row_height / 2
  "M0 {start} C50 {start} 50 {end} 100 {end}"
}
