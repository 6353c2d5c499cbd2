// Where things are drawn, in percent of the grid's width and height, so that it fits any window.
import ./ball { Grid }

pub fn x(grid: Grid, key: Int) -> F64 { (F64(key) + 0.5) * width(grid, 1) }

pub fn y(grid: Grid, beat: Int) -> F64 { (F64(beat) + 0.5) * height(grid, 1) }

pub fn width(grid: Grid, keys: Int) -> F64 { 100.0 * F64(keys) / F64(grid.keys) }

pub fn height(grid: Grid, beats: Int) -> F64 { 100.0 * F64(beats) / F64(grid.beats) }
