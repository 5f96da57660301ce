// The recent notes, and what each one weighs.
import ./notes { Note, Pitch }
import ./performance { Event }

pub const capacity = 24

// A note gains weight for a second and a half, so leaning on one key can't outweigh everything.
pub const longest_ticks = 60

// Three quarters of a second of silence ends a phrase.
pub const rest_ticks = 30

// Even the shortest tap counts as if it had lasted this long.
const attack_ticks = 4

// Each new note leaves the earlier ones nine tenths of their weight.
const freshness_by_age: [Int; capacity] = [
  100, 90, 81, 73, 66, 59, 53, 48, 43, 39, 35, 31, 28, 25, 23, 21, 19, 17, 15, 14, 12, 11, 10, 9,
]

pub type Length = Int where 0 <= it <= longest_ticks
pub type Rest = Int where 0 <= it <= rest_ticks

// A note's part of all the weight, in whole percents.
pub type Share = Int where 0 <= it <= 100

pub data Heard {
  pitch: Pitch,
  ticks: Length = 0,
  is_key_down: Bool = true,
  opens_phrase: Bool = false,
  closes_phrase: Bool = false,
}

// A phrase's first note counts one and a half times, and its last note double.
pub fn Heard.weight(self, age: Int) -> Int {
  claim result > 0

  halves = 2 + (if @opens_phrase { 1 } else { 0 }) + (if @closes_phrase { 2 } else { 0 })
  (attack_ticks + @ticks) * halves * freshness_by_age[age]
}

fn Heard.lengthened(self) -> Heard {
  Heard { ..self, ticks: if @is_key_down { min(@ticks + 1, longest_ticks) } else { @ticks } }
}

fn Heard.released(self, pitch: Pitch) -> Heard {
  Heard { ..self, is_key_down: @is_key_down and @pitch != pitch }
}

// The newest note comes first, so a note's position is its age. The keys that are down have a list
// of their own, since a key can still be held after its note has been forgotten.
pub type Memory {
  pub readonly recent: List<Heard>,
  pub readonly keys_down: List<Pitch> = [],
  pub readonly quiet_ticks: Rest = 0,
}
  claim @recent.size <= capacity

pub fn Memory.new() -> Memory { Memory { recent: [] } }

pub fn Memory.is_in_phrase(self) -> Bool { @recent.size > 0 and not @recent[0].closes_phrase }

pub fn Memory.is_sounding(self) -> Bool { not @keys_down.is_empty() }

pub fn Memory.after(self, event: Event) -> Memory {
  // A note's place in its phrase never changes, except that the newest may become the last.
  spec added = if event is :press(_) { 1 } else { 0 }
  claim result.recent.size == min(@recent.size + added, capacity)
  claim every age in added..result.recent.size {
    (now, before) = (result.recent[age], @recent[age - added])
    now.pitch == before.pitch
      and now.opens_phrase == before.opens_phrase
      and (age == 0 or now.closes_phrase == before.closes_phrase)
  }

  match event {
    :press(pitch) => @after_press(pitch)
    :release(pitch) => @after_release(pitch)
    :tick => @after_tick()
  }
}

fn Memory.after_press(self, pitch: Pitch) -> Memory {
  var recent: List<Heard> = [Heard { pitch, opens_phrase: not @is_in_phrase() }]
  recent.extend(@recent[..min(@recent.size, capacity - 1)])
  Memory { recent, keys_down: copy @keys_down + [pitch] }
}

fn Memory.after_release(self, pitch: Pitch) -> Memory {
  Memory {
    ..self,
    recent: @recent.map(heard => heard.released(pitch)),
    keys_down: @keys_down.filter(other => other != pitch),
  }
}

fn Memory.after_tick(self) -> Memory {
  if @is_sounding() {
    return Memory { recent: @recent.map(heard => heard.lengthened()), keys_down: copy @keys_down }
  }

  var recent = copy @recent
  quiet_ticks = min(@quiet_ticks + 1, rest_ticks)
  if quiet_ticks == rest_ticks and recent.size > 0 { recent[0].closes_phrase = true }
  Memory { recent, quiet_ticks }
}

// The weight of the `count` newest notes, or of just those among them that are `only`.
pub spec fn weight_of(recent: [Heard], count: Int, only: Note?) -> Int {
  if count <= 0 or count > min(recent.size, capacity) { return 0 }
  heard = recent[count - 1]
  is_counted = only is none or only == notes.note_of(heard.pitch)
  weight_of(recent, count - 1, only) + (if is_counted { heard.weight(count - 1) } else { 0 })
}

// How much of all the weight each of the twelve notes has, in whole percents, rounded down.
pub fn Memory.shares(self) -> List<Share> {
  spec whole = max(weight_of(@recent, @recent.size, none), 1)
  claim never panics
  claim result.size == 12
  claim every note: Note {
    result[note] == weight_of(@recent, @recent.size, note) * 100 / whole
  }

  var weights = List.filled(12, 0), total = 0
  for age, heard in @recent {
    invariant every note: Note { weights[note] == weight_of(@recent, age, note) }
    invariant every note: Note { 0 <= weights[note] <= total }

    weights[notes.note_of(heard.pitch)] += heard.weight(age)
    total += heard.weight(age)
  }

  weights.map(weight => Share(weight * 100 / max(total, 1)))
}
