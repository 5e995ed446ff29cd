// How the page puts things.
import ../rules/grid { Spot }
import ../rules/network { Network }
import ../rules/works { Stall }

pub fn explain(stall: Stall) -> Text {
  match stall {
    :dead_end(_) => "The open pipe reaches no vat. Nothing can go in until something can come out."
    :ring(_) => "The open pipe runs in a ring. Nothing can go in until something can come out."
    :clash(_, _) => "Clashing colors would meet. Turn the valve when there's water between them."
    :empty_tank(dye) => "There's no more {dye.name} in the tanks."
  }
}

const letters = "ABCDEFGHIJKLMNOPQRSTUVWXYZ"

pub fn valve_name(network: Network, valve: Spot) -> Text {
  place = network.valves().find(valve) else return "?"
  if place < letters.size { letters[place..place + 1] } else { "{place + 1}" }
}
