// The bar above the works, which says what's being played.
import icons { Icon }
import ./chimes
import ./help { Help }
import ./order_book { OrderBook }
import ./session/game
import ./session/moves

pub view Masthead() {
  var is_choosing = false
  var shows_help = false

  <header class="masthead">
    <hgroup>
      <h1>{game.puzzle.title}</h1>
      <p>{game.puzzle.brief}</p>
    </hgroup>
    <div class="row tools">
      <Tool label="Undo" disabled={not game.history.can_undo()} on.click={moves.undo()}>
        <Icon name={icons.undo_2}/>
      </Tool>
      <Tool
        label="Redo"
        class="wide-only"
        disabled={not game.history.can_redo()}
        on.click={moves.redo()}
      >
        <Icon name={icons.redo_2}/>
      </Tool>
      <Tool label="Start over" on.click={moves.start_over()}>
        <Icon name={icons.rotate_ccw}/>
      </Tool>
      if game.puzzle.solution is not none {
        <Tool label="Show a solution" on.click={moves.show_solution()}>
          <Icon name={icons.lightbulb}/>
        </Tool>
      }
      <Tool label="Sound" aria-pressed={chimes.is_on} on.click={chimes.toggle()}>
        <Icon name={if chimes.is_on { icons.volume_2 } else { icons.volume_x }}/>
      </Tool>
      <Tool label="How to play" on.click={@shows_help = true}>
        <Icon name={icons.circle_help}/>
      </Tool>
      <button class.primary={game.place == :open_works} on.click={@is_choosing = true}>
        "Puzzles"
      </button>
    </div>
    if @is_choosing { <OrderBook on.close={@is_choosing = false}/> }
    if @shows_help { <Help on.close={@shows_help = false}/> }
  </header>
}

view Tool(label: Str, children: view(), ...button) {
  <button class="ghost icon" aria-label={label} data-tip={label} ...>children()</button>
}
