// The order book: the puzzles that were made by hand, from the easiest.
import ./apprentice
import ./docket { Docket }
import ./journeyman
import ./master

pub const dockets: List<Docket> = apprentice.dockets + journeyman.dockets + master.dockets
