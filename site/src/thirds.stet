// The page never calls the music major or minor, in words, in the drone or in the scale, by a third
// that nobody played. Nothing here runs in the page.
import ./court { Court }
import ./memory { Heard, weight_of }
import ./notes { Interval, Note, Pitch, moved, note_of }
import ./scale
import ./speaker { drone_pitches }

spec fn is_among(recent: [Heard], note: Note) -> Bool {
  any heard in recent { note_of(heard.pitch) == note }
}

// The table of votes gives a candidate's mode only if its own third is one of the recent notes.
pub proof fn table_has_no_unplayed_third(court: Court, candidate: Note) {
  claim if court.cases[candidate].best_mode_if_heard() is some(mode) {
    is_among(court.memory.recent, moved(candidate, mode.third()))
  }

  spec third = moved(candidate, court.cases[candidate].best_mode.third())
  only_played_notes_weigh(court.memory.recent, court.memory.recent.size, third)
}

// That goes for the ruler's named mode too, and it has one whenever either third has a share.
pub proof fn named_mode_has_its_third(court: Court, ruler: Note) {
  require court.ruler() == ruler

  spec shares = court.memory.shares()
  claim (court.named_mode() is none)
    == (shares[moved(ruler, 3)] == 0 and shares[moved(ruler, 4)] == 0)
  claim if court.named_mode() is some(mode) {
    is_among(court.memory.recent, moved(ruler, mode.third()))
  }

  if court.named_mode() is some(mode) {
    spec third = moved(ruler, mode.third())
    only_played_notes_weigh(court.memory.recent, court.memory.recent.size, third)
  }
}

// The table of votes is given a candidate's best mode once its third has a percent of the weight.
pub proof fn table_gives_the_best_mode(court: Court, candidate: Note) {
  spec case = court.cases[candidate]
  claim if court.memory.shares()[moved(candidate, case.best_mode.third())] > 0 {
    case.best_mode_if_heard() == case.best_mode
  }
}

// The only third that has a share of the weight never counts against its candidate, and leaves no
// doubt between major and minor.
pub proof fn lone_third_is_trusted(court: Court, candidate: Note, third: Interval) {
  require third is 3 | 4

  spec shares = court.memory.shares()
  claim if shares[moved(candidate, third)] > 0 and shares[moved(candidate, 7 - third)] == 0 {
    court.points_from(candidate, moved(candidate, third)) > 0
      and court.cases[candidate].best_mode_if_heard()?.third() == third
  }
}

// The drone has the ruler and its fifth, and nothing else that isn't one of the recent notes.
pub proof fn drone_follows_the_player(court: Court, ruler: Note) {
  require court.ruler() == ruler
  claim every pitch in drone_pitches(ruler, court.named_mode()) {
    note = note_of(pitch)
    note == ruler or note == moved(ruler, 7) or is_among(court.memory.recent, note)
  }

  named_mode_has_its_third(court, ruler)
}

// A key is numbered 3, and so heard in the scale, only if its note is one of the recent notes.
pub proof fn scale_has_no_unplayed_third(court: Court, shown: scale.Scale, pitch: Pitch) {
  require scale.of(court) == shown
  claim if shown.step(pitch) == 3 { is_among(court.memory.recent, note_of(pitch)) }

  named_mode_has_its_third(court, shown.ruler)
}

proof fn only_played_notes_weigh(recent: [Heard], count: Int, note: Note) {
  require 0 <= count <= recent.size
  claim is_among(recent, note) or weight_of(recent, count, note) == 0

  if count > 0 { only_played_notes_weigh(recent, count - 1, note) }
}
