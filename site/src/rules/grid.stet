// The floor of the works is a grid of cells. x runs east and y runs south. The vats stand along
// the west edge and the pump on the east, so whatever comes out first is read first.
import json { Json }

pub const columns = 11
pub const rows = 9

pub data Cell is Json { x: Int, y: Int }

// A cell can hold a pipe on the floor, and a bridge that goes straight over it.
pub type Layer = floor | east_west_bridge | north_south_bridge
pub Layer is Json

// The place of one piece of pipe.
pub data Spot is Json { cell: Cell, layer: Layer = :floor }

pub fn cell(x: Int, y: Int) -> Cell { Cell { x, y } }

pub fn spot(x: Int, y: Int) -> Spot { Spot { cell: Cell { x, y } } }

pub fn Cell.is_on_grid(self) -> Bool { 0 <= @x < columns and 0 <= @y < rows }

pub fn Cell.nearest_on_grid(self) -> Cell { cell(@x.clamp(0, columns - 1), @y.clamp(0, rows - 1)) }

pub fn Cell.is_beside(self, other: Cell) -> Bool {
  (@x - other.x).abs() + (@y - other.y).abs() == 1
}

// The next cell on the way to another, along whichever axis it's further off.
pub fn Cell.toward(self, goal: Cell) -> Cell {
  (east, south) = (goal.x - @x, goal.y - @y)
  if east.abs() >= south.abs() {
    cell(@x + east.clamp(-1, 1), @y)
  } else {
    cell(@x, @y + south.clamp(-1, 1))
  }
}
