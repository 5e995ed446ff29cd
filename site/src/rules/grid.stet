// The floor of the works is a grid of cells. x runs east and y runs south. The vats stand along
// the west edge and the pump on the east, so whatever comes out first is read first.

pub const columns = 11
pub const rows = 9

pub data Cell { x: Int, y: Int }

// A cell can hold a pipe on the floor, and a bridge that goes straight over it.
pub type Layer = floor | east_west_bridge | north_south_bridge

// The place of one piece of pipe.
pub data Spot { cell: Cell, layer: Layer = :floor }

pub fn cell(x: Int, y: Int) -> Cell { Cell { x, y } }

pub fn spot(x: Int, y: Int) -> Spot { Spot { cell: Cell { x, y } } }
