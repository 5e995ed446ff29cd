// When the foreman comes and goes. How he plans is in rules/foreman.stet.
import ../../puzzles/open_works
import ../../rules/foreman { Foreman }
import ./game
import ./marking
import ./moves
import ./pump { Starter }

// He stays on duty while the pump is paused, but he's only at work while it runs.
pub var on_duty: Foreman? = none
pub live is_at_work = @on_duty is not none and pump.is_running

// He refills the tanks when he ships the rolls, so he mustn't work at a puzzle.
tested claim if @on_duty is not none { game.place == :open_works }

// He plans as he goes, so there's no fixed place in his plan to mark.
tested claim if @is_at_work { game.mark is none }

// The player's switch calls him, and a game that opens or starts over finds him at work.
pub fn call(starter: Starter) {
  marking.clear()
  @on_duty = Foreman(game.random_seed())
  pump.start(starter)
}

// Every way in which he comes to leave. He takes his plan with him if what the player asks for
// should come next, and leaves it if the player is working on that plan.
pub table Leaving | takes_plan: Bool {
  switched_off    | true
  added_at_end    | true
  added_at_mark   | false
  repeated        | false
  reordered       | false
  shortened       | false
  pumped_to_mark  | false
  game_replaced   | false
}

// His plan is all that's in the strip, including any steps that the player had put there.
pub fn dismiss(leaving: Leaving) {
  claim @on_duty is none

  if @on_duty is none { return }
  @on_duty = none
  if leaving.takes_plan {
    pump.pause()
    moves.clear_plan()
  }
}

// What he does before each beat of the pump.
pub fn tend_works() {
  if edit @on_duty is some(him) {
    game.adjust((edit marked) => marked.rework((edit shift) => {
      open_works.ship_full_rolls(edit shift.works)
      him.top_up(edit shift)
    }))
  }
}
