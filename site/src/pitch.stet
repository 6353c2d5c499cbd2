// The grid's keys are a piano's white keys, upward from middle C.

const letters = ["C", "D", "E", "F", "G", "A", "B"]

pub fn letter(key: Int) -> Text { letters[key.floor_mod(7)] }

pub fn name(key: Int) -> Text { "{letter(key)}{4 + key.floor_div(7)}" }

expect [0, 6, 7, 14].map(name).join(" ") == "C4 B4 C5 C6"
