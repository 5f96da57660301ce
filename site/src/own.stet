// The player's own performances, which are kept while another scene is on show. takes.stet has
// their rules.
import ./court { Court }
import ./performance { Event }
import ./takes { Takes }
import ./wording

pub var takes = Takes()

// The court that has heard the current one.
pub live court: Court = @takes.current.hearing.court

// The names of those that are set aside, newest first.
pub live aside: List<Text> = @takes.aside.map(kept => wording.performance_name(kept.hearing.court))

pub fn hear(event: Event, is_by_player: Bool) { @takes.hear(event, is_by_player) }

// No key may be down for any of these, so call them through session.stet.
pub fn start_over() { @takes.start_over() }
pub fn bring_back(position: Int) { @takes.bring_back(position) }
pub fn cut(count: Int) { @takes.cut(count) }
pub fn settle() { @takes.settle() }
