// The game's box, and what can lie flat in it.
import ./bounds
import ./outline { Outline }
import ./parts { Bits, Board, Design, Fold, microns_per_mm }

pub type BoxSide = Int where bounds.box_side.least <= it <= bounds.box_side.most
pub type BoxDepth = Int where bounds.box_depth.least <= it <= bounds.box_depth.most

// These are the inside dimensions, in millimeters.
pub data GameBox { length: BoxSide, width: BoxSide, depth: BoxDepth }

// Common boxes, from the smallest to the largest.
pub table StockBox | label: Str     | length: BoxSide | width: BoxSide | depth: BoxDepth {
  pocket           | "Pocket"       | 125             | 95             | 35
  small_square     | "Small square" | 195             | 195            | 45
  bookshelf        | "Bookshelf"    | 270             | 185            | 60
  classic          | "Classic"      | 310             | 220            | 65
  big_square       | "Big square"   | 290             | 290            | 70
  deep_square      | "Deep square"  | 290             | 290            | 110
  long             | "Long"         | 430             | 295            | 90
}

pub fn StockBox.inside(self) -> GameBox {
  GameBox { length: @length, width: @width, depth: @depth }
}

pub fn GameBox.floor(self) -> Outline { Outline { width: @length, height: @width } }

pub fn GameBox.depth_microns(self) -> Int { @depth * microns_per_mm }

// The room that's left beside something that lies on the floor, where it's tightest, if it's turned
// the better way. It's negative if the thing sticks out.
pub fn GameBox.clearance(self, outline: Outline) -> Int {
  min(
    max(@length, @width) - max(outline.width, outline.height),
    min(@length, @width) - min(outline.width, outline.height),
  )
}

// Whether one piece can lie flat in the box, with the lid on.
pub fn GameBox.holds(self, design: Design) -> Bool {
  claim result == goes_into(design, self)

  match design {
    :board(board) => @clearance(board.folded()) >= 0 and board.folded_microns() <= @depth_microns()
    :bits(bits) => @clearance(bits.outline()) >= 0 and bits.shortest_side() <= @depth
    :deck(_) | :tokens(_) => @clearance(design.outline()) >= 0
  }
}

// A piece lies on the floor and is under the lid.
pub spec fn goes_into(design: Design, box: GameBox) -> Bool {
  match design {
    :board(board) => folds_into(board, box)
    :deck(deck) => lies_in(deck.width, deck.height, deck.stock.microns, box)
    :tokens(tokens) => lies_in(tokens.width, tokens.outline().height, tokens.thickness.microns, box)
    :bits(bits) => lies_flat_in(bits, box)
  }
}

// It goes in with some side upright that's no longer than either of the others.
spec fn lies_flat_in(bits: Bits, box: GameBox) -> Bool {
  (a, b, c) = (bits.length, bits.width, bits.thickness)
  (a <= b and a <= c and lies_in(b, c, a * 1000, box))
    or (b <= a and b <= c and lies_in(a, c, b * 1000, box))
    or (c <= a and c <= b and lies_in(a, b, c * 1000, box))
}

spec fn lies_in(width: Int, height: Int, microns: Int, box: GameBox) -> Bool {
  ((width <= box.length and height <= box.width) or (width <= box.width and height <= box.length))
    and microns <= box.depth * 1000
}

// The rule about boards, put without any rounding: the box's floor, repeated for each panel, covers
// the open board, and the pile of panels is no higher than the box.
pub spec fn folds_into(board: Board, box: GameBox) -> Bool {
  (long, short) = (max(board.width, board.height), min(board.width, board.height))
  (along, across) = (board.fold.long_panels, board.fold.short_panels)
  is_covered = (long <= along * box.length and short <= across * box.width)
    or (long <= along * box.width and short <= across * box.length)
  is_covered and along * across * board.thickness.microns <= box.depth * 1000
}

// The fold with the fewest panels that gets a board into the box.
pub fn GameBox.simplest_fold(self, board: Board) -> Fold? {
  Fold.all.first_where(fold => @holds(:board(Board { ..board, fold })))
}
