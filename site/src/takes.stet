// The performance that free play is adding to, and the one that has been set aside.
import ./hearing { Hearing }
import ./performance { Event }

// `is_players` says whether the player struck any note of the current performance, and didn't only
// listen to it.
pub type Takes {
  pub readonly current: Hearing,
  pub readonly is_players: Bool,
  pub readonly aside: Hearing?,
}
  claim if @is_players { @current.court.notes_played > 0 }
  // What comes back is never empty, and has no key stuck down.
  claim if @aside is some(kept) {
    kept.court.notes_played > 0 and not kept.court.memory.is_sounding()
  }

pub fn Takes.new() -> Takes { Takes { current: Hearing(), is_players: false, aside: none } }

pub fn Takes.hear(edit self, event: Event, is_by_player: Bool) {
  claim never panics
  claim terminates
  claim @current.events == old @current.events + [event]
  claim @is_players == (old @is_players or (is_by_player and event is :press(_)))
  claim identical(@aside, old @aside)

  @current.hear(event)
  if is_by_player and event is :press(_) { @is_players = true }
}

pub fn Takes.settle(edit self) {
  require not @current.court.memory.is_sounding()
  claim @is_players == old @is_players and identical(@aside, old @aside)

  @current.settle()
}

pub fn Takes.start_over(edit self) {
  require not @current.court.memory.is_sounding()
  claim @current.events.is_empty() and not @is_players

  // The player's notes are kept whole, and nothing that's only been listened to pushes them out.
  claim if old @is_players {
    @aside is some(kept) and identical(kept, old @current)
  } else {
    identical(@aside, old @aside)
  }

  if @is_players { @aside = @current }
  @current = Hearing()
  @is_players = false
}

pub fn Takes.bring_back(edit self) {
  require not @current.court.memory.is_sounding()
  claim if old @aside is some(kept) {
    identical(@current, kept) and @is_players and (@aside is not none) == old @is_players
  } else {
    identical(self, old self)
  }

  // Bringing one performance back never costs the player the other.
  claim if old @is_players and old @aside is not none {
    @aside is some(kept) and identical(kept, old @current)
  }

  kept = @aside.take() else return
  if @is_players { @aside = @current }
  @current = kept
  @is_players = true
}
