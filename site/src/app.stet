// The page: the works, with a bar above them and the player's desk below.
import extra/undo
import widgets/toasts
import widgets/tooltips
import ./page/commands
import ./page/desk { Desk }
import ./page/masthead { Masthead }
import ./page/session/pump
import ./page/stage { Stage }
import ./puzzles/docket { Docket }
import ./puzzles/odd_jobs
import ./puzzles/open_works
import ./puzzles/saved_game
import ./rules/works { Works }

// Whatever steps through the history stops the pump first.
claim before undo.History.undo { pump.halt called }
claim before undo.History.redo { pump.halt called }

// New works have blank cloth and full tanks. So they're only made to start a game, or to ship the
// foreman's full rolls.
claim never uses Works.new except [
  Docket.puzzle,
  odd_jobs.puzzle,
  open_works.puzzle,
  open_works.ship_full_rolls,
]

// No save is replaced by one that a reload would take for damage.
claim before saved_game.write(game) { saved_game.fits(game: game) returned true }

view Page() {
  <main class="dark" on.keydown={commands.press(event)}>
    <Masthead/>
    <Stage/>
    <Desk/>
    <toasts.ToastList/>
    <tooltips.Tooltips/>
  </main>
}
