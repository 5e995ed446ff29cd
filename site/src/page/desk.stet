// The desk under the works, where the plan is made and the pump is started.
import icons { Icon }
import ../rules/liquid { Liquid }
import ./hand
import ./session/foreman
import ./session/game
import ./session/marking
import ./session/moves
import ./session/pump
import ./session/score
import ./session/shelf
import ./strip { Strip }
import ./swatch { Swatch }
import ./verdict { Verdict }

pub view Desk() {
  <footer class="desk">
    <Strip/>
    <Verdict/>
    <div class="taps" role="group" aria-label="Add to the plan">
      for liquid in Liquid.all {
        if game.shift.works.stock(liquid) != 0 { <Tap liquid={liquid}/> }
      }
      <button
        data-tip="Add enough water to empty the open pipe"
        data-tip-keys="F"
        on.click={moves.add(:flush)}
      >
        "Flush"
      </button>
      <button
        data-tip={
          if game.mark is none {
            "Add a copy of the plan"
          } else {
            "Add a copy of what's before the mark"
          }
        }
        data-tip-keys="D"
        disabled={not moves.can_repeat}
        on.click={moves.repeat()}
      >
        "Repeat"
      </button>
    </div>
    <MarkButtons/>
    <PumpSwitch/>
  </footer>
}

view MarkButtons() {
  <div class="marks" role="group" aria-label="Move the mark">
    <MarkButton
      label="Earlier"
      keys=","
      disabled={not marking.can_mark}
      on.click={marking.move_earlier()}
    >
      <Icon name={icons.chevron_left}/>
    </MarkButton>
    <MarkButton
      label="Later"
      keys="."
      disabled={not marking.can_mark}
      on.click={marking.move_later()}
    >
      <Icon name={icons.chevron_right}/>
    </MarkButton>
    <MarkButton
      label="Clear mark"
      keys="escape"
      disabled={game.mark is none}
      on.click={marking.clear()}
    >
      <Icon name={icons.x}/>
    </MarkButton>
  </div>
}

view MarkButton(label: Str, keys: Str, children: view(), ...button) {
  <button class="ghost" aria-label={label} data-tip={label} data-tip-keys={keys} ...>
    children()<span>{label}</span>
  </button>
}

view Tap(liquid: Liquid) {
  left = game.ahead.left_in_tank(liquid)

  <button
    class="tap"
    aria-label="Add {liquid.name}"
    data-tip="Add {liquid.name}"
    data-tip-keys={liquid.name[..1].upper_ascii()}
    disabled={left == 0}
    on.click={moves.add(:liquid(liquid))}
  >
    <Swatch liquid={liquid}/>
    if left is some(units) { <span class="number">{units}</span> }
  </button>
}

view PumpSwitch() {
  <div class="row switch">
    if game.place == :open_works { <ForemanSwitch/> }
    if game.puzzle.yard.stock != 0 { <Wrench/> }
    <button
      class="ghost icon"
      aria-label="Fast"
      data-tip="Pump faster"
      aria-pressed={pump.is_fast}
      on.click={pump.set_fast(not pump.is_fast)}
    >
      <Icon name={icons.fast_forward}/>
    </button>
    if score.is_solved {
      <button class="primary" on.click={shelf.go_on()}>
        "Next"<Icon name={icons.arrow_right}/>
      </button>
    } else {
      <PumpButton/>
    }
  </div>
}

view PumpButton() {
  <button
    class="primary"
    class.to-mark={not pump.is_running and game.mark is not none}
    disabled={not pump.is_running and not pump.has_work}
    on.click={pump.toggle()}
  >
    if pump.is_running {
      <Icon name={icons.pause}/>"Pause"
    } else if game.mark is not none {
      <Icon name={icons.step_forward}/>"Pump to here"
    } else {
      <Icon name={icons.play}/>"Pump"
    }
  </button>
}

view ForemanSwitch() {
  <label class="foreman">
    <input
      type="checkbox"
      role="switch"
      checked={foreman.on_duty is not none}
      on.change={if checked { foreman.call(:player) } else { foreman.dismiss(:switched_off) }}
    />
    "Foreman"
  </label>
}

view Wrench() {
  <button
    class="ghost"
    aria-label="Lift pipe"
    data-tip="Lift pipe that you've laid, as the right button also does"
    aria-pressed={hand.has_wrench}
    on.click={hand.toggle_wrench()}
  >
    <Icon name={icons.wrench}/>
    if game.puzzle.yard.spare(hand.sketch.works.network) is some(spare) {
      // A phone needs this room for the stars.
      <span class="spare number" class.wide-only={score.is_solved}>"{spare} spare"</span>
    }
  </button>
}
