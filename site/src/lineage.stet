// The line of rulers. During a replay, each has the one that the replay crowned under it.
import page
import ./coronation_list
import ./court { Reign }
import ./own
import ./stage
import ./wording

// The position of the one that ruled at the moment that's being looked back at.
live marked: Int? = if stage.is_looking_back and stage.court.ruler() is not none {
  stage.court.reigns.size - 1
} else {
  none
}

// So many rulers fit in the line's box at any width.
const short_line = 6

// A longer line scrolls to the marked ruler, and back to the newest at the return to now. Only the
// line may move, and not the page, since a finger may be on the slider.
task follow_mark {
  run while own.court.reigns.size > short_line
  restart on @marked, stage.is_looking_back

  await next_draw()
  (some(frame), some(line)) = (page.rect("#line"), page.rect("#line ol")) else return
  mark = page.rect("#line [aria-current=true]")
  if mark is some(box) and frame.y <= box.y <= frame.y + frame.height - box.height { return }

  // The line is scrolled from its end, and a moment with no ruler is before its start.
  from_end = match mark {
    some(box) => line.y + line.height - box.y - (frame.height + box.height) / 2.0
    none => if stage.is_looking_back { line.height } else { 0.0 }
  }

  Window.scroll("line", 0, (-from_end).to_int() else panic("a distance is a number"))
}

pub view Lineage() {
  live reigns = own.court.reigns

  if @reigns.is_empty() {
    <p class="hint">"Nobody has been crowned yet."</p>
  } else {
    <div id="line" class="line" class.past={stage.is_looking_back}>
      <ol aria-label="Rulers">
        for position, reign in @reigns key position {
          <li>
            <div class="own">
              <button
                class="plain"
                aria-current={if @marked == position { "true" } else { none }}
                on.click={coronation_list.explain(position)}
              >
                <Ruler reign={reign}/>
              </button>
            </div>
            if stage.replay is some(replay) {
              <div class="replayed">
                if replay.hearing.court.reigns.get(position) is some(moved) {
                  <Ruler reign={moved}/>
                } else {
                  <span class="ruler"><b>"?"</b><small>"still to come"</small></span>
                }
              </div>
            }
          </li>
        }
      </ol>
    </div>
  }
}

view Ruler(reign: Reign) {
  <span class="ruler note-{reign.note}">
    <b>{wording.title(reign.note, reign.mode)}</b>
    <small>"note {reign.notes_played}, lead {reign.lead}"</small>
  </span>
}
