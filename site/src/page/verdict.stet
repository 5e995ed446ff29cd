// Says what the plan will come to, and how many strokes it takes.
import ./session
import ./swatch { Rating }
import ./words

data Remark { text: Text, tone: Literal = "muted" }

live remark = judge()

fn judge() -> Remark {
  future = session.future.works
  if session.is_solved {
    return Remark { text: "Every order is filled.", tone: "success" }
  }

  if session.shift.works.first_spoiled() is some(vat) {
    return Remark { text: "Order {vat + 1} is spoiled. Undo, or start over.", tone: "danger" }
  }

  if session.fault?.spoils is some(vat) {
    return Remark { text: "This plan would spoil order {vat + 1}.", tone: "danger" }
  }

  if future.are_orders_filled() {
    return Remark { text: "This plan fills every order.", tone: "success" }
  }

  stall = session.stall else return Remark { text: "" }
  Remark { text: words.state(stall), tone: "warning" }
}

pub view Verdict() {
  <div class="verdict">
    <p role="status" class={@remark.tone}>{@remark.text}</p>
    if session.fault is some(fault) {
      <button
        class="small"
        disabled={not session.can_mark}
        on.click={session.put_mark(fault.position)}
      >
        "Show me"
      </button>
    }
    if session.stars > 0 { <Rating stars={session.stars}/> }
    if session.is_solved and session.has_seen_solution {
      <p class="muted">"No stars after a solution."</p>
    }
    if session.par is some(par) {
      <p class="tally number">
        <b>{session.future.works.strokes.size.with_noun("stroke", "strokes")}</b>
        <span class="muted">"Par {par}"</span>
      </p>
    }
  </div>
}
