import random
import ./parts { Board, Tokens }
import ./sample { bits_of, cube_of }

expect [0, 2000, 2001, 51_980, 1_200_100].map(millimeters)
  == ["0 mm", "2 mm", "2.1 mm", "52 mm", "1,200.1 mm"]

expect counted(1, "card") == "1 card" and counted(1200, "card") == "1,200 cards"

test "player counts read as a person would say them" {
  expect player_counts([1]) == "1 player"
  expect player_counts([5]) == "5 players"
  expect player_counts([4, 5]) == "4 and 5 players"
  expect player_counts([2, 3, 4]) == "2–4 players"
  expect player_counts([1, 2, 5]) == "1, 2 and 5 players"
}

test "a part's size is given in the terms of its kind" {
  expect dimensions(:tokens(Tokens { shape: :hexagon, width: 52 })) == "52 mm hexagon, flat to flat"
  expect dimensions(:board(Board { width: 840, height: 560, fold: :sixths }))
    == "840 × 560 mm, folded in six to 280 × 280 mm"
  expect job_title(:cards(Deck { width: 44, height: 67 })) == "Mini cards, 300 gsm ivory core"
  expect job_title(:cards(Deck { width: 45, height: 67 })) == "45 × 67 mm cards, 300 gsm ivory core"
}

expect [cube_of(18), bits_of(18, 18, 10), bits_of(10, 18, 18), bits_of(5, 60, 20)].map(dimensions)
  == ["up to 18 mm", "up to 18 × 18 × 10 mm", "up to 10 × 18 × 18 mm", "up to 5 × 60 × 20 mm"]

expect ["Harbor Lights", "Café: 2/3!", "???"].map(title => file_stem(title))
  == ["harbor-lights", "café-2-3", "game"]

// Letters with their marks, from scripts that put them above, below, beside and around.
const marked_letters: List<Text> = [
  "a",
  "e\u{301}",
  "o\u{323}\u{302}",
  "हिं",
  "दी",
  "কো",
  "தி",
  "น้",
  "שָׁ",
  "بَ",
  "か\u{3099}",
  "骰",
]

// What may stand between words. A mark here belongs to no letter.
const gaps: List<Text> = [" ", ": ", "/", "..", "\u{a0}", " \u{301}", "\u{2764}\u{fe0f}"]

test "a file's name has as many of the title's letters as fit, each with all its marks" (
  seed: u64,
) {
  var rng = random.new(seed), title = "", name = "", used = 0
  for at in 0..=rng.below(40) {
    letter = marked_letters[rng.below(marked_letters.size)]
    gap = if at > 0 and rng.below(4) == 0 { gaps[rng.below(gaps.size)] } else { "" }
    title.add(gap + letter)
    used += unicode.grapheme_count(gap) + letter.size
    if used <= 80 {
      name.add(if gap.is_empty() { letter } else { "-{letter}" })
    }
  }

  expect file_stem(title) == name
}

test "a joiner costs a letter none of its marks, and a name is never empty" {
  expect file_stem("র\u{200d}\u{09cd}যা") == "র্যা" and file_stem("ශ්\u{200d}රී") == "ශ්රී"
  expect file_stem("می\u{200c}روم") == "می-روم"
  expect file_stem("\u{2764}\u{fe0f}") == "game" and file_stem("a" + "\u{301}".repeat(40)) == "game"
}
