// The table of votes.
import extra/data_table
import ./court { Court }
import ./modes
import ./notes { Note }
import ./stage
import ./tally
import ./wording

// A table that changed at every tick would be slow to draw, and too fast to read.
var counted = Court()

task recount {
  run while @counted != stage.court

  loop {
    await sleep(400ms)
    @counted = stage.court
  }
}

// A past moment stands still, so there's nothing to wait for.
task count_still_moment {
  run while stage.is_standing_still
  restart on stage.court

  @counted = stage.court
}

// The votes are those of the best mode, so that's the one to give, whatever the headline says.
fn heading(now: Court, candidate: Note) -> Text {
  case = now.cases[candidate]
  "{wording.title(candidate, case.best_mode_if_heard())}: {wording.number(case.points)}"
}

pub view Ledger() {
  var is_open = true

  <section class="panel ledger" aria-labelledby="ledger-title">
    <header>
      <h2 id="ledger-title">"The evidence"</h2>
      <button class="ghost small" on.click={@is_open = not @is_open}>
        if @is_open { "Hide the votes" } else { "Show the votes" }
      </button>
    </header>
    <p class="muted">
      "Each note votes on every candidate, by its weight and its place in that candidate's scale."
    </p>
    if not @is_open { return }
    if tally.candidates(@counted) is some((first, second)) {
      <Votes first={first} second={second}/>
    } else {
      <p class="muted">"Play a few notes, and their votes will be counted here."</p>
    }
  </section>
}

view Votes(first: Note, second: Note) {
  live rows = tally.testimonies(@counted, first, second)
  live first_heading = heading(@counted, first)
  live second_heading = heading(@counted, second)
  live columns = [
    data_table.column("name", "Note"),
    data_table.column("share", "Weight", numeric: true),
    data_table.column("first", @first_heading, numeric: true),
    data_table.column("second", @second_heading, numeric: true),
  ]
  live table =
    data_table.table(@rows, row => row.name, @columns, default_sort: "-share", is_paged: false)

  <data_table.Table table={@table} label="Votes" cards={false}>
    view cell(row, field) {
      match field {
        "name" => <b class="voter note-{row.note}">{row.name}</b>
        "share" => "{row.share}%"
        "first" => <Vote candidate={first} voter={row.note} points={row.first}/>
        else => <Vote candidate={second} voter={row.note} points={row.second}/>
      }
    }
  </data_table.Table>
}

view Vote(candidate: Note, voter: Note, points: Int) {
  live step = notes.interval(candidate, voter)
  live vote = @counted.vote(candidate, voter)

  <span class="reason">"{modes.role(@step)} ×{wording.number(@vote)} "</span>
  <span class="points" class.against={points < 0}>{wording.signed(points)}</span>
}
