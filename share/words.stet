// Lists, as they're said in a sentence.

// Joins words as in "a, b and c".
pub fn listed(words: [Text]) -> Text {
  last = words.last() else return ""
  if words.size == 1 { last } else { "{words[..words.size - 1].join(", ")} and {last}" }
}

pub fn games(numbers: [Int]) -> Text {
  "{if numbers.size == 1 { "game" } else { "games" }} {listed(numbers.map(number => "{number}"))}"
}

expect games([3]) == "game 3"
expect games([3, 4, 9]) == "games 3, 4 and 9"
