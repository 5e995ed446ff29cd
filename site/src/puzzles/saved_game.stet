// A game as it's kept from one visit to the next, and the test of whether one fits its puzzle.
import json { Json }
import ../rules/liquid { Liquid }
import ../rules/network { Network }
import ../rules/plan { Plan, max_saved_length }
import ../rules/shift { Shift }
import ../rules/works { Works }
import ./puzzle { Puzzle }

// A game is forfeit if it can earn no stars, because the player has seen the solution.
pub data SavedGame { shift: Shift, has_foreman: Bool, is_forfeit: Bool }
pub SavedGame is Json { is_saved = true }

pub fn write(game: SavedGame) -> Text {
  claim json.spells(result, game)

  json.encode(game)
}

// It's none if the text can't be read, or the game in it doesn't fit the puzzle.
pub fn read(text: Str, puzzle: Puzzle) -> SavedGame? {
  // What comes back is the game that was written.
  claim every written: SavedGame {
    if json.spells(text, written) and result is not none { json.is_copy(result, written) }
  }

  // Whatever the text is, the game has the puzzle's orders, and neither more nor less of any dye.
  claim if result is some(game) {
    game.shift.works.vats == puzzle.start.works.vats and every dye: Liquid {
      total(game.shift.works, dye) == total(puzzle.start.works, dye)
    }
  }

  // The foreman refills the tanks when he ships the rolls, so he mustn't work at a puzzle.
  claim if result is some(game) and game.has_foreman { puzzle.solution is none }
  claim never panics

  game = try json.try_decode<SavedGame>(text)
  if fits(game, puzzle) { game } else { none }
}

// The shift in a save, which hasn't been tested against its puzzle, and so mustn't be played.
pub fn peek(text: Str) -> Shift? { (try json.try_decode<SavedGame>(text)).shift }

// All that there is of a dye, in its tank, in the pipes and on the cloth, unless it never runs out.
spec fn total(works: Works, dye: Liquid) -> Int? {
  left = try works.left_in_tank(dye)
  left + works.network.amount(dye) + works.strokes.count(stroke => stroke.emerged == dye)
}

pub fn fits(game: SavedGame, puzzle: Puzzle) -> Bool {
  works = game.shift.works
  works.began_like(puzzle.start.works)
    and is_on_floor(works, puzzle)
    and has_fixed_pipes(works, puzzle.start.works.network)
    and is_sound(game.shift.plan, works.network)
    and (puzzle.solution is none or not game.has_foreman)
}

// Whether each piece is where one may be, and leads only to pieces and vats beside it.
fn is_on_floor(works: Works, puzzle: Puzzle) -> Bool {
  pipes = works.network.pipes
  (puzzle.yard.spare(works.network) else 0) >= 0 and pipes.all((piece, pipe) => {
    piece.cell.is_on_grid()
      and not puzzle.yard.clutter.has(piece.cell)
      and not works.is_vat(piece)
      and Set.of(pipe.exits).size == pipe.exits.size
      and pipe.exits.all(exit => {
        exit.cell.is_on_grid()
          and piece.cell.is_beside(exit.cell)
          and (pipes.has(exit) or works.is_vat(exit))
      })
  })
}

// Whether the fixed pieces are the ones that were given, with just their own links between them.
fn has_fixed_pipes(works: Works, given: Network) -> Bool {
  network = works.network
  network.pump == given.pump
    and network.pipes.all((piece, pipe) => pipe.is_fixed == given.pipes.has(piece))
    and given.pipes.all((piece, pipe) => {
      exits = network.pipes.get(piece)?.exits else return false
      Set.of(exits.filter(exit => given.pipes.has(exit) or works.is_vat(exit)))
        == Set.of(pipe.exits)
    })
}

// Play gets nowhere near this, but damage can.
const max_step_id = 1_000_000_000

fn is_sound(plan: Plan, network: Network) -> Bool {
  var ids = Set<Int>(), room = max_saved_length
  for step in plan.steps {
    if step.id >= plan.next_id or ids.has(step.id) or step.count > room { return false }
    if step.action is :turn(valve, exit) and not network.leads_to(valve, exit) { return false }
    ids.add(step.id)
    room -= step.count
  }

  plan.next_id <= max_step_id
}
