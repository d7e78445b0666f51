// The decks, tokens, boards and bits that a game is made of. Lengths are in millimeters, and
// thicknesses in microns.
import json { Json }
import ./bounds
import ./need { Need, Quantity }
import ./outline { Outline }
import ./sets { Lineup, Split }

pub const microns_per_mm = 1000

pub type Length = Int where bounds.length.least <= it <= bounds.length.most
pub type BitSize = Int where bounds.bit_size.least <= it <= bounds.bit_size.most

pub table CardStock | label: Str           | microns: Int {
  blue_core         | "280 gsm blue core"  | 280
  ivory_core        | "300 gsm ivory core" | 310
  black_core        | "330 gsm black core" | 340
}

pub table Thickness | label: Str | microns: Int {
  thin              | "1 mm"     | 1000
  light             | "1.5 mm"   | 1500
  standard          | "2 mm"     | 2000
  heavy             | "2.5 mm"   | 2500
  chunky            | "3 mm"     | 3000
}

pub table Shape | label: Str {
  round         | "Round"
  rectangle     | "Rectangle"
  hexagon       | "Hexagon"
}

// How many panels a board has along its longer side, and along its shorter one.
pub type Panels = Int where 1 <= it <= 4

pub table Fold | label: Str        | long_panels: Panels | short_panels: Panels {
  flat         | "Not folded"      | 1                   | 1
  halves       | "Folded in half"  | 2                   | 1
  thirds       | "Folded in three" | 3                   | 1
  quarters     | "Folded in four"  | 2                   | 2
  sixths       | "Folded in six"   | 3                   | 2
  eighths      | "Folded in eight" | 4                   | 2
}

pub table Material | label: Str {
  wood             | "Painted wood"
  plastic          | "Plastic"
  dice             | "Dice"
  metal            | "Metal"
}

pub table CardSize | label: Str | width: Length | height: Length {
  poker            | "Poker"    | 63            | 88
  bridge           | "Bridge"   | 57            | 87
  euro             | "Euro"     | 59            | 91
  mini             | "Mini"     | 44            | 67
  square           | "Square"   | 70            | 70
  tarot            | "Tarot"    | 70            | 120
}

pub data Deck { width: Length = 63, height: Length = 88, stock: CardStock = :ivory_core }

// Only a rectangle uses `height`. A hexagon's width is from one flat side to the opposite one.
pub data Tokens {
  shape: Shape = :round,
  width: Length = 20,
  height: Length = 20,
  thickness: Thickness = :standard,
}

// A board's width and height are those it has on the table.
pub data Board {
  width: Length = 500,
  height: Length = 500,
  fold: Fold = :quarters,
  thickness: Thickness = :standard,
}

// Pieces that aren't printed, such as meeples and dice. Any of the sides may be the shortest.
pub data Bits {
  material: Material = :wood,
  length: BitSize = 16,
  width: BitSize = 16,
  thickness: BitSize = 16,
}

pub Bits is Json {
  version = 2
  fn upgrade(take old: BitsV1) -> Bits {
    Bits { material: old.material, length: old.size, width: old.size, thickness: old.size }
  }
}

// Older games have only a bit's longest side, and counted it as a cube.
data BitsV1 { material: Material = :wood, size: BitSize = 16 }
pub BitsV1 is Json

pub type Design = deck(Deck) | tokens(Tokens) | board(Board) | bits(Bits)

// `listed` is what the designer's own parts list says, if it has this part.
pub data Part {
  key id: Int,
  name: Text,
  design: Design,
  need: Need,
  listed: Quantity? = none,
  is_in_colors: Bool = false,
}

// The fewest pieces that will do at every supported player count.
pub fn Part.needed(self, lineup: Lineup) -> Quantity {
  spec least = sets.needed(@need, lineup.players)
  claim result
    == if @is_in_colors {
      least.each_color * lineup.colors + least.neutral
    } else {
      @need.peak(lineup.players)
    }

  if @is_in_colors {
    sets.needed(@need, lineup.players).total(lineup.colors)
  } else {
    @need.peak(lineup.players)
  }
}

// How those fewest pieces are split, if the part is in player colors.
pub fn Part.needed_split(self, lineup: Lineup) -> Split? {
  if @is_in_colors { sets.needed(@need, lineup.players) } else { none }
}

// How the order is split, if the part is in player colors.
pub fn Part.split(self, lineup: Lineup) -> Split? {
  claim (result is not none) == @is_in_colors
  claim if result is some(split) { split == sets.to_order(@need, lineup, @listed) }

  if @is_in_colors { sets.to_order(@need, lineup, @listed) } else { none }
}

// Rounding up for the colors can take this past the longest list.
pub fn Part.ordered(self, lineup: Lineup) -> Size {
  claim if not @is_in_colors { result == max(@need.peak(lineup.players), @listed else 0) }
  claim if @split(lineup) is some(split) {
    result == split.each_color * lineup.colors + split.neutral
  }

  claim result >= @need.peak(lineup.players) and result >= (@listed else 0)

  @split(lineup)?.total(lineup.colors) else @need.to_order(lineup.players, @listed)
}

// The ordered pieces that no player count needs.
pub fn Part.spares(self, lineup: Lineup) -> Int { @ordered(lineup) - @needed(lineup) }

pub fn Part.title(self) -> Text {
  if @name.is_blank() { "Unnamed {@design.kind()}" } else { @name.trim() }
}

pub table Design.kind(self) -> Str {
  :deck(_)   => "deck"
  :tokens(_) => "tokens"
  :board(_)  => "board"
  :bits(_)   => "bits"
}

// The rectangle that one piece takes up on the table, and on a printing sheet.
pub fn Design.outline(self) -> Outline {
  claim match self {
    :deck(deck) => result.width == deck.width and result.height == deck.height
    :tokens(tokens) => is_outline_of(tokens, result)
    :board(board) => result.width == board.width and result.height == board.height
    :bits(bits) => result == bits.outline()
  }

  match self {
    :deck(deck) => Outline { width: deck.width, height: deck.height }
    :tokens(tokens) => tokens.outline()
    :board(board) => Outline { width: board.width, height: board.height }
    :bits(bits) => bits.outline()
  }
}

// The outline takes in the whole token. A hexagon's points are never cut off, and would be if it
// were a millimeter shorter. Those lengths are squared, to be rid of the root.
spec fn is_outline_of(tokens: Tokens, outline: Outline) -> Bool {
  (width, height) = (tokens.width, outline.height)
  outline.width == width and match tokens.shape {
    :round => height == width
    :rectangle => height == tokens.height
    :hexagon => 3 * height * height >= 4 * width * width
      and 3 * (height - 1) * (height - 1) < 4 * width * width
  }
}

pub fn Tokens.outline(self) -> Outline {
  claim is_outline_of(self, result)

  height = match @shape {
    :round => @width
    :rectangle => @height
    // From point to point, a hexagon is 2 / √3 times its width. This rounds that up.
    :hexagon => ((4 * @width * @width - 1) / 3).isqrt() + 1
  }

  Outline { width: @width, height }
}

// One panel, rounded up to whole millimeters.
pub fn Board.folded(self) -> Outline {
  Outline {
    width: max(@width, @height).ceil_div(@fold.long_panels),
    height: min(@width, @height).ceil_div(@fold.short_panels),
  }
}

pub fn Board.folded_microns(self) -> Int {
  @fold.long_panels * @fold.short_panels * @thickness.microns
}

pub fn Bits.shortest_side(self) -> BitSize { min(@length, min(@width, @thickness)) }

// A bit lies flat, on its two longer sides.
pub fn Bits.outline(self) -> Outline {
  longest = max(@length, max(@width, @thickness))
  Outline { width: longest, height: @length + @width + @thickness - longest - @shortest_side() }
}
