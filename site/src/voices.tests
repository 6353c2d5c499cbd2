test "every ball plays A4 at 440 Hz, and no two sound alike" {
  (color, other) = (each(Color.all), each(Color.all))
  waves = Tone.bounce(5, color).waves()
  expect waves[0].hertz == 440.0
  expect (waves == Tone.bounce(5, other).waves()) == (color == other)
}
