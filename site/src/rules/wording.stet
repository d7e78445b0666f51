// How sizes, parts and jobs are put into words, on the page and in the specification alike.
import unicode
import ./game_box { GameBox }
import ./need { Need, PlayerCount, Players }
import ./outline { Outline }
import ./parts { CardSize, Deck, Design }
import ./printing { Job, Stock }
import ./sets { Split }

// A height, rounded up to a tenth so that one that's too high never reads as fitting.
pub fn millimeters(microns: Int) -> Text {
  tenths = microns.ceil_div(100)
  whole = (tenths / 10).with_commas()
  if tenths % 10 == 0 { "{whole} mm" } else { "{whole}.{tenths % 10} mm" }
}

pub fn size(outline: Outline) -> Text { "{outline.width} × {outline.height} mm" }

pub fn box_size(box: GameBox) -> Text { "{box.length} × {box.width} × {box.depth} mm" }

// As in "a, b and c".
pub fn series(items: [Text]) -> Text {
  last = items.last() else return ""
  if items.size == 1 { last } else { "{items[..items.size - 1].join(", ")} and {last}" }
}

// As in "1 player", "2 and 4 players" or "2–5 players".
pub fn player_counts(counts: [PlayerCount]) -> Text {
  if counts == [1] { return "1 player" }
  is_range = counts.size > 2 and counts[counts.size - 1] - counts[0] == counts.size - 1
  if is_range { return "{counts[0]}–{counts[counts.size - 1]} players" }
  "{series(counts.map(count => "{count}"))} players"
}

pub fn player_range(players: Players) -> Text {
  if players.fewest == players.most { return player_counts([players.most]) }
  "{players.fewest}–{players.most} players"
}

// The player counts that need the most of a part.
pub fn busiest(need: Need, players: Players) -> Text {
  peak = need.peak(players)
  player_counts(players.counts().filter(count => need.at(count) == peak))
}

// As in "7 of each color, and 3 neutral".
pub fn split(pieces: Split) -> Text {
  in_colors = "{pieces.each_color.with_commas()} of each color"
  if pieces.neutral == 0 { in_colors } else { "{in_colors}, and {pieces.neutral} neutral" }
}

pub fn standard_size(deck: Deck) -> CardSize? {
  CardSize.all.first_where(standard => {
    (standard.width, standard.height)
      == (min(deck.width, deck.height), max(deck.width, deck.height))
  })
}

pub fn dimensions(design: Design) -> Text {
  match design {
    :deck(_) => size(design.outline())
    :tokens(tokens) => match tokens.shape {
      :round => "{tokens.width} mm round"
      :rectangle => size(design.outline())
      :hexagon => "{tokens.width} mm hexagon, flat to flat"
    }
    :board(board) if board.fold == :flat => size(design.outline())
    :board(board) =>
      "{size(design.outline())}, {unicode.lower(board.fold.label)} to {size(board.folded())}"
    :bits(bits) if bits.length == bits.width == bits.thickness => "up to {bits.length} mm"
    :bits(bits) => "up to {bits.length} × {bits.width} × {bits.thickness} mm"
  }
}

pub fn material(design: Design) -> Text {
  match design {
    :deck(deck) => deck.stock.label
    :tokens(tokens) => "{tokens.thickness.label} punchboard"
    :board(board) => "{board.thickness.label} board"
    :bits(bits) => bits.material.label
  }
}

pub fn job_title(stock: Stock) -> Text {
  match stock {
    :cards(deck) => {
      name = standard_size(deck)?.label else size(Design.deck(deck).outline())
      "{name} cards, {deck.stock.label}"
    }
    :punchboard(thickness) => "Tokens, {thickness.label} punchboard"
    :boards(thickness) => "Boards, {thickness.label}"
  }
}

pub table piece_noun(stock: Stock) -> Str {
  :cards(_)      => "card"
  :punchboard(_) => "token"
  :boards(_)     => "board"
}

pub fn sheet_noun(stock: Stock) -> Str {
  if stock is :punchboard(_) { "punchboard" } else { "sheet" }
}

// For a noun whose plural just adds an s.
pub fn counted(count: Int, noun: Str) -> Text { count.with_noun(noun, "{noun}s") }

pub fn piece_count(job: Job) -> Text { counted(job.layout.spots.size, piece_noun(job.stock)) }

pub fn sheet_count(job: Job) -> Text { counted(job.layout.sheet_count, sheet_noun(job.stock)) }

// A title as part of a file's name, in which only letters, their marks and digits are safe
// everywhere. A long one is cut between letters.
pub fn file_stem(title: Str) -> Text {
  var plain = ""
  for grapheme in unicode.graphemes(unicode.lower(title)) { plain.add(plain_form(grapheme)) }
  kept = plain.first_bytes(unicode.grapheme_start(plain, 80))
  if kept.is_blank() { "game" } else { kept.words().list().join("-") }
}

// What's safe of one character as it's seen, with a space if it ends a word.
fn plain_form(grapheme: Str) -> Text {
  var safe = "", has_letter = false
  for char in grapheme.chars {
    has_letter = has_letter or unicode.is_letter(char)
    if char.is_digit() or (has_letter and unicode.is_word_char(char)) { safe.push_char(char) }
  }

  // Persian writes a non-joiner as a narrow space.
  if safe.is_empty() or grapheme.ends_with("\u{200c}") { "{safe} " } else { safe }
}
