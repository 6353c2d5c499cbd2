// The grid of keys against beats, and how a ball crosses it.
import json { Json }

pub const min_bounces = 3

// Beats count from the top of the grid and keys from its left, both from 0.
pub data Spot { beat: Int, key: Int }
Spot is Json

// No level comes near this limit. It lets a proof know that any ball's bounces can be listed.
pub type Extent = Int where 0 <= it <= 1 << 32

pub data Grid { beats: Extent, keys: Extent }

pub fn Grid.has(self, spot: Spot) -> Bool { 0 <= spot.beat < @beats and 0 <= spot.key < @keys }

pub type Wait = Int where it >= 1

// A ball first lands on `start`, and then moves `stride` keys to the right every `wait` beats.
pub data Ball { start: Spot, stride: Int, wait: Wait }
Ball is Json

// Sorting by this puts balls in reading order of their first bounces, and then of their second.
pub fn Ball.reading_order(self) -> (Int, Int, Int, Int) {
  (@start.beat, @start.key, @wait, @stride)
}

// The first ball's first bounce is read before the other's, or on a tie its second is.
pub spec fn is_listed_before(a: Ball, b: Ball) -> Bool {
  (a.start.beat, a.start.key, a.start.beat + a.wait, a.start.key + a.stride)
    < (b.start.beat, b.start.key, b.start.beat + b.wait, b.start.key + b.stride)
}

// The ball whose first two bounces these are.
pub fn Ball.through(first: Spot, second: Spot) -> Ball? {
  claim (result is none) == (second.beat <= first.beat)
  claim if result is some(ball) { ball.start == first and ball.after(first) == second }

  Ball { start: first, stride: second.key - first.key, wait: try Wait.of(second.beat - first.beat) }
}

pub fn Ball.after(self, spot: Spot) -> Spot {
  Spot { beat: spot.beat + @wait, key: spot.key + @stride }
}

pub fn Ball.bounces(self, grid: Grid) -> List<Spot> {
  claim never panics
  claim terminates
  claim result.size <= grid.beats
  claim if grid.has(@start) { result.first() == @start } else { result.is_empty() }

  // The spacing is exactly even, in keys and in beats.
  claim every i in 1..result.size {
    result[i].key - result[i - 1].key == @stride and result[i].beat - result[i - 1].beat == @wait
  }

  // The ball goes on until it leaves the grid, and no further.
  claim every spot in result { grid.has(spot) }
  claim if result.last() is some(last) {
    last.beat + @wait >= grid.beats or not (0 <= last.key + @stride < grid.keys)
  }

  var spots = List<Spot>(), next = @start
  while grid.has(next) {
    invariant spots.size <= grid.beats and (spots.is_empty() or spots.size <= next.beat)
    decreases grid.beats - next.beat

    spots.push(next)

    // A step this long is sure to leave the grid, and adding it could overflow.
    if @wait > grid.beats or @stride > grid.keys { break }
    next = @after(next)
  }

  spots
}

pub fn are_in_line(a: Spot, b: Spot, c: Spot) -> Bool {
  (b.beat - a.beat) * (c.key - a.key) == (b.key - a.key) * (c.beat - a.beat)
}

pub proof fn bounces_are_in_line(ball: Ball, grid: Grid, a: Spot, b: Spot, c: Spot) {
  require ball.bounces(grid).has(a) and ball.bounces(grid).has(b) and ball.bounces(grid).has(c)
  claim are_in_line(a, b, c)

  if ball.bounces(grid).find(a) is some(n) { nth_bounce(ball, grid, n) }
  if ball.bounces(grid).find(b) is some(n) { nth_bounce(ball, grid, n) }
  if ball.bounces(grid).find(c) is some(n) { nth_bounce(ball, grid, n) }
}

proof fn nth_bounce(ball: Ball, grid: Grid, n: Int) {
  require 0 <= n < ball.bounces(grid).size
  claim ball.bounces(grid)[n].beat == ball.start.beat + n * ball.wait
  claim ball.bounces(grid)[n].key == ball.start.key + n * ball.stride

  if n > 0 { nth_bounce(ball, grid, n - 1) }
}

// Spots that are in order of time, and are just a ball's bounces, are in the order of its bounces.
pub proof fn time_settles_the_order(ball: Ball, grid: Grid, spots: [Spot]) {
  require every spot: Spot { spots.has(spot) == ball.bounces(grid).has(spot) }
  require every j in 0..spots.size {
    every i in 0..j { spots[i].beat <= spots[j].beat and spots[i] != spots[j] }
  }

  claim spots == ball.bounces(grid)

  bounces = ball.bounces(grid)
  prove every j in 0..bounces.size {
    every i in 0..j { bounces[i].beat < bounces[j].beat }
  }

  same_members_sorted(bounces, spots, (a, b) => a.beat < b.beat)
}
