// The strip on the desk that shows the plan's steps, and the mark among them.
import icons { Icon }
import extra/sortable { Column, Move }
import ../rules/grid { Spot }
import ../rules/plan { Plan, Step }
import ../scene/paint { center_of }
import ./session/game
import ./session/marking
import ./session/moves
import ./session/pump
import ./stage
import ./swatch { Swatch }
import ./words

// The mark is drawn in the step that it's in or just after, or else at the front of the first.
// `passed` is how many of that step's units are before it.
data Perch { id: Int, passed: Int }

live perch = game.mark.map(mark => perch_in(game.shift.plan, mark))

fn perch_in(plan: Plan, mark: Int) -> Perch {
  index = if mark == 0 { 0 } else { plan.step_at(mark - 1) }
  Perch { id: plan.steps[index].id, passed: mark - plan.start_of(index) }
}

live flagged_id = game.fault.map(fault => {
  plan = game.shift.plan
  plan.steps[plan.step_at(fault.position)].id
})

// Whether the mark was cleared by a reordering, after which the moved step should stay in view.
var is_cleared_by_move = false

fn reorder(move: Move<Int>) {
  @is_cleared_by_move = game.mark is not none
  moves.reorder(move)
}

live board = sortable.board(
  [game.shift.plan.steps],
  step => step.id,
  step => describe(step),
  flow: :across,
  on.move: reorder(value),
)

pub view Strip() {
  task report_hold {
    restart on @board.planned is none

    pump.set_step_held(@board.planned is not none)
  }

  task keep_mark_in_view {
    run while game.mark is not none
    restart on game.mark, game.shift.plan, pump.is_idle

    await next_draw()
    loop {
      Window.scroll_into_view("mark")
      await Window.wait_for(["resize"])
    }
  }

  // With no mark, the strip goes back to where the plan grows or is being pumped.
  task scroll_back {
    run while game.mark is none

    if not replace(edit @is_cleared_by_move, false) { Window.scroll("plan", 0, 0) }
  }

  <div id="plan" class="plan" class.is-idle={pump.is_idle}>
    if game.shift.plan.steps.is_empty() {
      <p class="muted">"The plan is empty. Choose what to pump, or tap a valve."</p>
    } else {
      <Steps/>
    }
  </div>
}

view Steps() {
  <Column board={@board} index={0} label="Plan">
    view row(step) {
      <button
        class="plain step"
        aria-label="Mark after {describe(step)}"
        on.click={marking.put_after(step.id)}
      >
        match step.action {
          :pump(liquid) => {
            <Swatch liquid={liquid}/><span class="number">"×{step.count}"</span>
          }
          :turn(valve, exit) => <Turn valve={valve} exit={exit}/>
        }
      </button>
      if @flagged_id == step.id {
        <span class="flag" role="img" aria-label="The plan first goes wrong in {describe(step)}">
          <Icon name={icons.flag}/>
        </span>
      }
      <button
        class="ghost icon small"
        aria-label="Shorten {describe(step)}"
        on.click={moves.shorten(step.id)}
      >
        <Icon name={icons.minus}/>
      </button>
      if @perch is some(perch) and perch.id == step.id { <Mark step={step} passed={perch.passed}/> }
    }
  </Column>
}

view Mark(step: Step, passed: Int) {
  place = if passed == 0 {
    "before"
  } else if passed == step.count {
    "after"
  } else {
    "after {passed} of"
  }

  <span
    id="mark"
    class="mark"
    role="img"
    aria-label="The mark, {place} {describe(step)}"
    style.left="{100.0 * F64(passed) / F64(step.count)}%"
  ></span>
}

view Turn(valve: Spot, exit: Spot) {
  way = stage.lens.turn(center_of(exit.cell) - center_of(valve.cell))

  <span class="valve-name">{words.valve_name(game.shift.works.network, valve)}</span>
  <Icon name={icons.arrow_right} style.rotate="{way.y.atan2(way.x)}rad"/>
}

fn describe(step: Step) -> Text {
  match step.action {
    :pump(liquid) => "{step.count} {liquid.name}"
    :turn(valve, _) => "turn of valve {words.valve_name(game.shift.works.network, valve)}"
  }
}
