// Where things are drawn, in percent of the grid's width and height, so that it fits any window.
import ./ball { Grid }

pub fn x(grid: Grid, key: Int) -> F64 { width(grid, 2 * key + 1) / 2.0 }

pub fn y(grid: Grid, beat: Int) -> F64 { height(grid, 2 * beat + 1) / 2.0 }

pub fn width(grid: Grid, keys: Int) -> F64 { 100.0 * F64(keys) / F64(grid.keys) }

pub fn height(grid: Grid, beats: Int) -> F64 { 100.0 * F64(beats) / F64(grid.beats) }
