// One of the twelve notes, drawn as a note with a face.
import ./modes
import ./notes
import ./stage
import ./tableau { Figure }
import ./wording

// The head is drawn with this radius, and then scaled.
const drawn_radius = 24.0

pub view Courtier(figure: Figure, beam: F64) {
  live is_singing = stage.court.memory.keys_down.any(pitch => notes.note_of(pitch) == figure.note)

  <g
    class="courtier note-{figure.note} is-{figure.part.name}"
    class.singing={@is_singing}
    style.transform="translate({figure.x}px, {figure.y}px)"
  >
    <Stem figure={figure} beam={beam}/>
    <g class="body" style.transform="scale({figure.radius / drawn_radius})">
      if figure.part is not :supporter | :ruler {
        <path class="flag" d="M22 -6V-56Q25 -44 34 -39Q40 -33 35 -22Q35 -35 24.5 -39V-6Z"/>
      }
      <ellipse class="head" rx="26" ry="23" transform="rotate(-20)"/>
      <Face figure={figure} is_singing={@is_singing}/>
      <text class="name" y="18">{notes.name(figure.note)}</text>
      if figure.part == :ruler { <g transform="translate(-2 -19) rotate(-7)"><Crown/></g> }
    </g>
    <Caption figure={figure}/>
  </g>
}

// A supporter's stem reaches up to the beam, and is thicker the more points it gives.
view Stem(figure: Figure, beam: F64) {
  live thickness = min(2.5 + F64(max(figure.points, 0)) / 22.0, 16.0)
  live length = if figure.part == :supporter {
    figure.y - beam - tableau.beam_thickness
  } else {
    0.0
  }

  <rect
    class="stem"
    x="-1"
    y="-1"
    width="1"
    height="1"
    style.transform="translate({figure.radius}px, 0) scale({@thickness}, {@length})"
  />
}

view Face(figure: Figure, is_singing: Bool) {
  live is_worried = figure.part == :ruler and stage.court.throne.bid is not none

  <g class="face">
    if figure.part == :sleeper and not is_singing {
      <path d="M-12 -10q4 4 8 0M4 -10q4 4 8 0"/>
    } else {
      <circle cx="-8" cy="-10" r="2.6"/>
      <circle cx="8" cy="-10" r="2.6"/>
      if figure.part is :dissenter | :challenger { <path d="M-13 -17l8 3M13 -17l-8 3"/> }
      if is_singing or @is_worried {
        <ellipse cy="-3" rx="3" ry="3.6"/>
      } else if figure.part == :dissenter {
        <path d="M-4 -2q4 -4 8 0"/>
      } else {
        <path d="M-4 -4q4 4 8 0"/>
      }
    }
  </g>
}

view Caption(figure: Figure) {
  ruler = stage.court.ruler() else return

  if figure.part is :supporter | :dissenter {
    <text class="points" y={figure.radius + 23.0}>{wording.signed(figure.points)}</text>
  }
  if figure.part == :supporter {
    <text class="role" y={figure.radius + 39.0}>
      {modes.role(notes.interval(ruler, figure.note))}
    </text>
  }
}

pub view Crown() {
  <path class="crown" d="M-16 0L-20 -22L-9 -12L0 -27L9 -12L20 -22L16 0Z"/>
  <circle class="jewel" cy="-7" r="2.8"/>
}
