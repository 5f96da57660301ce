// The buttons that bring back a performance that was set aside.
import ./own
import ./session

pub view SetAside() {
  if not own.aside.is_empty() {
    <button class="small" on.click={session.bring_back(0)}>"Bring back my performance"</button>
  }
  if own.aside.size > 1 {
    <div class="earlier" role="group" aria-label="Bring back an earlier performance">
      for position in 1..own.aside.size {
        <button class="small" on.click={session.bring_back(position)}>{own.aside[position]}</button>
      }
    </div>
  }
}
