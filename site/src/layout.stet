// Where things are drawn, in percent of the grid's width and height, so that it fits any window.
import ./ball { Grid, Spot }
import ./sheet { Sheet }

const reach_in_cells = 0.75

pub data Point { x: F64, y: F64 }

pub fn x(grid: Grid, key: Int) -> F64 { width(grid, 2 * key + 1) / 2.0 }

pub fn y(grid: Grid, beat: Int) -> F64 { height(grid, 2 * beat + 1) / 2.0 }

pub fn width(grid: Grid, keys: Int) -> F64 { 100.0 * F64(keys) / F64(grid.keys) }

pub fn height(grid: Grid, beats: Int) -> F64 { 100.0 * F64(beats) / F64(grid.beats) }

// The spot on a dot or in a smudge that a pointer here would mean, if any is close enough.
pub fn nearest_spot(sheet: Sheet, point: Point) -> Spot? {
  spots = sheet.notes.flat_map(note => note.spots)
  nearest = try spots.min_by(spot => cells_between(sheet.grid, spot, point))
  if cells_between(sheet.grid, nearest, point) <= reach_in_cells { nearest } else { none }
}

fn cells_between(grid: Grid, spot: Spot, point: Point) -> F64 {
  across = (point.x - x(grid, spot.key)) / width(grid, 1)
  down = (point.y - y(grid, spot.beat)) / height(grid, 1)
  (across * across + down * down).sqrt()
}
