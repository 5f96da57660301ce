// Where each of the twelve notes stands in the throne room. The supporters are drawn as a beamed
// group of notes, with the throne on their beam.
import ./court { Court }
import ./notes { Note }
import ./throne

pub const width = 880.0
pub const height = 400.0
pub const middle = width / 2.0
pub const floor = 352.0
pub const balcony = 232.0
pub const beam_width = 380.0
pub const beam_thickness = 14.0
pub const ladder_x = 660.0
const raised_beam = 204.0
const seat_height = 52.0
const usual_radius = 24.0

pub type Part = ruler | challenger | supporter | dissenter | onlooker | sleeper

// `x` and `y` are the middle of its head. `points` is what it adds to the ruler's case.
pub data Figure { key note: Note, part: Part, points: Int, x: F64, y: F64, radius: F64 }

// `beam` is the height of the beam's top, which is on the floor while nobody holds it up.
pub data Tableau { figures: List<Figure>, beam: F64 }

pub fn Tableau.new(court: Court) -> Tableau {
  claim result.figures.size == 12 and every note: Note { result.figures[note].note == note }

  // The ruler is drawn on the throne, and nobody else is.
  claim every note: Note {
    (result.figures[note].part == :ruler) == (court.ruler() == note)
  }

  // Each note shows the points that it gives to the ruler.
  claim if court.ruler() is some(ruler) {
    every note: Note {
      result.figures[note].points == court.points_from(ruler, note)
    }
  }

  var figures = List.filled_by(12, note => in_gallery(court, note))
  supporters = figures
    .filter(figure => figure.part == :supporter)
    .map(figure => figure.note)
    .sorted_by(note => notes.interval(court.ruler() else 0, note))
  beam = if supporters.is_empty() { floor - beam_thickness } else { raised_beam }
  for position, note in supporters { figures[note].go_under_beam(position, supporters.size) }

  if court.ruler() is some(ruler) { figures[ruler].go_to_throne(beam) }
  if court.throne.bid is some(bid) {
    figures[bid.note].go_up_ladder(F64(bid.ticks) / F64(throne.hold_ticks), beam)
  }

  Tableau { figures, beam }
}

// Every note has a seat of its own, with six on each side of the room.
fn in_gallery(court: Court, note: Note) -> Figure {
  points = court.ruler().map(ruler => court.points_from(ruler, note)) else 0
  x = (if note < 6 { 44.0 } else { width - 168.0 }) + 62.0 * F64(note % 3)
  y = (if note % 6 < 3 { balcony } else { floor }) - usual_radius
  Figure { note, part: part_of(court, note, points), points, x, y, radius: usual_radius }
}

fn part_of(court: Court, note: Note, points: Int) -> Part {
  if court.ruler() == note { return :ruler }
  if court.throne.bid?.note == note { return :challenger }
  if points > 0 { return :supporter }
  if points < 0 { return :dissenter }
  if court.cases[note].shares[0] > 0 { :onlooker } else { :sleeper }
}

// The more points a supporter gives, the bigger it is, as far as there's room.
fn Figure.go_under_beam(edit self, position: Int, count: Int) {
  room = (beam_width - 20.0) / F64(count)
  @radius = (15.0 + 1.3 * F64(@points).sqrt()).clamp(18.0, min(38.0, room / 2.0))
  @x = middle - 8.0 + room * (F64(position) - F64(count - 1) / 2.0)
  @y = floor - @radius
}

fn Figure.go_to_throne(edit self, beam: F64) {
  @radius = 36.0
  @x = middle
  @y = beam - seat_height - @radius + 6.0
}

// A challenger climbs to the beam and then walks along it, and arrives as its time is up.
fn Figure.go_up_ladder(edit self, progress: F64, beam: F64) {
  climb = floor - beam
  walk = ladder_x - (middle + 90.0)
  distance = progress * (climb + walk)
  @radius = 28.0
  @x = ladder_x - max(distance - climb, 0.0)
  @y = floor - min(distance, climb) - @radius
}
