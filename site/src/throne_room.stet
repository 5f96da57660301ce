// The picture of the court.
import ./courtier { Courtier }
import ./notes { Note }
import ./stage
import ./tableau { Tableau, balcony, beam_thickness, beam_width, floor, middle, width }
import ./wording

pub view ThroneRoom() {
  live scene = Tableau(stage.court)

  <svg
    viewBox="0 0 {width} {tableau.height}"
    role="img"
    aria-label={wording.describe(@scene)}
    class.still={stage.is_standing_still}
    class.contested={stage.court.throne.bid is not none}
  >
    <Hall/>
    if stage.court.ruler() is some(ruler) { <Fanfare key={ruler} ruler={ruler}/> }
    <g class="dais" style.transform="translate({middle}px, {@scene.beam}px)">
      <Throne is_empty={stage.court.ruler() is none}/>
      <rect class="beam" x={-beam_width / 2.0} width={beam_width} height={beam_thickness} rx="3"/>
    </g>
    for figure in @scene.figures { <Courtier figure={figure} beam={@scene.beam}/> }
  </svg>
}

view Hall() {
  <defs>
    <radialGradient id="glow">
      <stop offset="0" stop-color="#f0c35a" stop-opacity="0.26"/>
      <stop offset="1" stop-color="#f0c35a" stop-opacity="0"/>
    </radialGradient>
  </defs>
  <ellipse cx={middle} cy="205" rx="300" ry="205" fill="url(#glow)"/>
  for x in [106, 774] {
    <g
      class="window note-{stage.court.ruler() else 0}"
      class.lit={stage.court.ruler() is not none}
      transform="translate({x} 20)"
    >
      <path d="M-38 118V50Q-38 14 0 0Q38 14 38 50V118Z"/>
      <path class="lead" d="M0 0V118M-38 54H38M-38 86H38"/>
    </g>
    <rect class="ledge" x={x - 98} y={balcony} width="196" height="7" rx="3"/>
  }

  // The ladder is made of ledger lines.
  for rung in 1..=5 {
    <rect
      class="ledge"
      x={tableau.ladder_x - 20.0}
      y={floor - 29.6 * F64(rung)}
      width="40"
      height="3"
    />
  }
  <rect class="floor" y={floor} width={width} height={tableau.height - floor}/>
}

// A new ruler's color bursts out from the throne.
view Fanfare(ruler: Note) {
  <g class="fanfare note-{ruler}">
    <g transform="translate({middle} 130)">
      for ray in 0..16 {
        <g transform="rotate({F64(ray) * 22.5})"><path class="ray" d="M0 -70V-100"/></g>
      }
    </g>
  </g>
}

// Its feet are at the origin.
view Throne(is_empty: Bool) {
  <g class="throne">
    <path class="gilt" d="M-52 -40V-138Q-26 -140 0 -176Q26 -140 52 -138V-40Z"/>
    <path class="velvet" d="M-42 -44V-129Q-20 -133 0 -160Q20 -133 42 -129V-44Z"/>
    <circle class="gilt" cx="-52" cy="-143" r="7"/>
    <circle class="gilt" cx="52" cy="-143" r="7"/>
    <circle class="gilt" cy="-180" r="7"/>
    <path class="gilt" d="M-66 -78H-52V-42H52V-78H66V0H52Q50 -20 30 -22H-30Q-50 -20 -52 0H-66Z"/>
    <circle class="gilt" cx="-59" cy="-80" r="10"/>
    <circle class="gilt" cx="59" cy="-80" r="10"/>
    <rect class="cushion" x="-51" y="-52" width="102" height="17" rx="8"/>
    if is_empty {
      <g transform="translate(0 -78) scale(1.5)"><g class="waiting"><courtier.Crown/></g></g>
    }
  </g>
}
