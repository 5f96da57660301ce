// The court's rules, in a player's words.
import ./memory
import ./naming
import ./throne
import ./wording

pub view Primer() {
  <section class="panel primer" aria-labelledby="primer-title">
    <h2 id="primer-title">"How the court listens"</h2>
    <dl>
      <dt>"Weight"</dt>
      <dd>
        "It remembers your last {memory.capacity} notes, and each new one fades the rest. "
        "A note gains weight for up to {wording.seconds(memory.longest_ticks)} seconds. "
        "A phrase's first note counts half as much again, and its last counts double. "
        "A short silence ends a phrase."
      </dd>
      <dt>"Votes"</dt>
      <dd>
        "A note speaks most for itself, but also for any note whose scale it's in, above all as a fifth or a third. "
        "It speaks against the others. That's how a note can be crowned without being played."
      </dd>
      <dt>"Succession"</dt>
      <dd>
        "A challenger has to be in first place, {throne.margin} points ahead of the ruler, "
        "for {wording.seconds(throne.hold_ticks)} seconds without a break. "
        "For an empty throne, it needs that lead over every note."
      </dd>
      <dt>"Mode"</dt>
      <dd>
        "If you've played just one of a note's two thirds, that settles major or minor. "
        "While the ruler's third is still heard, a new mode has to fit best "
        "for {wording.seconds(naming.hold_ticks)} seconds without a break."
      </dd>
      <dt>"Your ear"</dt>
      <dd>"All this is an estimate. If the drone sounds wrong to you, you may well be right."</dd>
    </dl>
  </section>
}
