// Says what the plan will come to, and how many strokes it takes.
import ./session/game
import ./session/marking
import ./session/score
import ./swatch { Rating }
import ./words

data Remark { text: Text, tone: Literal = "muted" }

live remark = judge()

fn judge() -> Remark {
  future = game.future.works
  if score.is_solved {
    return Remark { text: "Every order is filled.", tone: "success" }
  }

  if game.shift.works.first_spoiled() is some(vat) {
    return Remark { text: "Order {vat + 1} is spoiled. Undo, or start over.", tone: "danger" }
  }

  if game.fault?.spoils is some(vat) {
    return Remark { text: "This plan would spoil order {vat + 1}.", tone: "danger" }
  }

  if future.are_orders_filled() {
    return Remark { text: "This plan fills every order.", tone: "success" }
  }

  stall = game.stall else return Remark { text: "" }
  Remark { text: words.state(stall), tone: "warning" }
}

pub view Verdict() {
  <div class="verdict">
    <p role="status" class={@remark.tone}>{@remark.text}</p>
    if game.fault is some(fault) {
      <button
        class="small"
        disabled={not marking.can_mark}
        on.click={marking.put_at(fault.position)}
      >
        "Show me"
      </button>
    }
    if score.stars > 0 { <Rating stars={score.stars}/> }
    if score.is_solved and score.has_seen_solution {
      <p class="muted">"No stars after a solution."</p>
    }
    if score.par is some(par) {
      <p class="tally number">
        <b>{game.future.works.strokes.size.with_noun("stroke", "strokes")}</b>
        <span class="muted">"Par {par}"</span>
      </p>
    }
  </div>
}
