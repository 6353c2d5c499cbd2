// The grid's keys are a piano's white keys, upward from middle C.

const letters = ["C", "D", "E", "F", "G", "A", "B"]
const semitones_from_a = [-9, -7, -5, -4, -2, 0, 2]

fn letter(key: Int) -> Text { letters[key.floor_mod(7)] }

pub fn name(key: Int) -> Text { "{letter(key)}{4 + key.floor_div(7)}" }

pub fn hertz(key: Int) -> F64 { 440.0 * (2.0).pow(F64(semitones(key)) / 12.0) }

pub fn has_black_key_after(key: Int) -> Bool { semitones(key + 1) - semitones(key) == 2 }

fn semitones(key: Int) -> Int { 12 * key.floor_div(7) + semitones_from_a[key.floor_mod(7)] }

expect [0, 6, 7, 14].map(name).join(" ") == "C4 B4 C5 C6"

expect List.filled_by(8, key => hertz(key).to_fixed(0)).join(" ")
  == "262 294 330 349 392 440 494 523"

expect [0, 1, 2, 3, 4, 5, 6].filter(has_black_key_after).map(letter).join("") == "CDFGA"
