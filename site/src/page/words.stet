// How the page puts things.
import ../rules/grid { Spot }
import ../rules/laying { Snag }
import ../rules/liquid { Liquid }
import ../rules/marked { max_repeated_length }
import ../rules/network { Network }
import ../rules/works { Stall }

pub const cannot_save =
  "This browser won't save your games. You can play on, but a reload may lose them."

pub const too_long =
  "Repeat can't make a plan of more than {max_repeated_length.with_commas()} units and turns."

pub fn state(stall: Stall) -> Text {
  match stall {
    :dead_end(_) => "The open pipe reaches no vat."
    :ring(_) => "The open pipe runs in a ring."
    :clash(_, _) => "Clashing colors would meet."
    :empty_tank(dye) => "There's no more {dye.name}."
  }
}

pub fn explain(stall: Stall) -> Text {
  match stall {
    :dead_end(_) | :ring(_) => "{state(stall)} Nothing can go in until something can come out."
    :clash(_, _) => "{state(stall)} Turn the valve when there's water between them."
    :empty_tank(_) => state(stall)
  }
}

pub table excuse(snag: Snag) -> Str {
  :loose_start      => "To lay pipe, drag from the pump, a pipe or a vat."
  :in_the_way       => "Something is in the way there."
  :against_the_flow => "That would run against the flow."
  :single_outlet    => "The pump and the bridges have only one way out."
  :both_fixed       => "It takes a piece of your own pipe to join two fixed ones."
  :bend_on_bridge   => "A pipe has to go straight through a crossing."
  :out_of_pipe      => "You've run out of pipe. Lift some with the wrench, or undo."
  :no_pipe          => "This puzzle has no pipe to lay."
  :fixed            => "That pipe is bolted down."
  :holds_dye        => "That would spill dye. Flush the pipe with water first."
}

// A row of units, as in "2 red, 1 water".
pub fn batches(units: [Liquid]) -> Text {
  var runs = List<Text>(), count = 0
  for i, unit in units {
    count += 1
    if units.get(i + 1) != unit { runs.push("{replace(edit count, 0)} {unit.name}") }
  }

  if runs.is_empty() { "nothing" } else { runs.join(", ") }
}

expect batches([:red, :red, :water, :red]) == "2 red, 1 water, 1 red"

const letters = "ABCDEFGHIJKLMNOPQRSTUVWXYZ"

pub fn valve_name(network: Network, valve: Spot) -> Text {
  place = network.valves().find(valve) else return "?"
  if place < letters.size { letters[place..place + 1] } else { "{place + 1}" }
}
