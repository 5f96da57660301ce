// The mode that's named for the ruler, and how another takes its place.
import ./evidence { Case }
import ./modes { Mode }

// Another mode has to be the ruler's best for half a second without a break.
pub const hold_ticks = 20

// A mode that's waiting to be named, and how long it has been the best.
pub data Bid { mode: Mode, ticks: Int }

pub type Naming { pub readonly mode: Mode?, pub readonly bid: Bid? }
  claim if @bid is some(bid) { 0 <= bid.ticks < hold_ticks and @mode != bid.mode }

pub fn Naming.new(mode: Mode?) -> Naming { Naming { mode, bid: none } }

// Whether the named mode has its third, and the best mode is either named or waiting to be.
pub spec fn Naming.follows(self, case: Case) -> Bool {
  (if @mode is some(named) { case.shares[named.third()] > 0 } else { @bid is none })
    and if @bid is some(bid) {
      case.best_mode_if_heard() == bid.mode
    } else {
      case.best_mode_if_heard() == @mode
    }
}

// The naming once the same ruler's case has become `case`. Only a tick adds to a mode's time, but
// any event can make another the best, and then the time starts again.
pub fn Naming.after(self, case: Case, is_tick: Bool) -> Naming {
  claim result.follows(case)

  has_its_third = @mode is some(named) and case.shares[named.third()] > 0
  if not has_its_third or @mode == case.best_mode { return Naming(case.best_mode_if_heard()) }

  ticks = match @bid {
    some(bid) if bid.mode == case.best_mode => if is_tick { bid.ticks + 1 } else { bid.ticks }
    else => 0
  }

  if ticks == hold_ticks { return Naming(case.best_mode) }
  Naming { mode: @mode, bid: Bid { mode: case.best_mode, ticks } }
}
