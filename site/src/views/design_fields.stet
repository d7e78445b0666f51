// The fields for a part's size and material, which differ with its kind.
import ../rules/bounds
import ../rules/parts {
  Bits, Board, CardSize, CardStock, Deck, Design, Fold, Material, Shape, Thickness, Tokens,
}
import ../rules/wording
import ./number_field { NumberField }

pub view DesignFields(design: Design, on.change: Design) {
  match design {
    :deck(deck) => <DeckFields deck={deck} on.change={on.change(:deck(value))}/>
    :tokens(tokens) => <TokenFields tokens={tokens} on.change={on.change(:tokens(value))}/>
    :board(board) => <BoardFields board={board} on.change={on.change(:board(value))}/>
    :bits(bits) => <BitFields bits={bits} on.change={on.change(:bits(value))}/>
  }
}

view DeckFields(deck: Deck, on.change: Deck) {
  <div class="segmented" role="group" aria-label="Standard sizes">
    for size in CardSize.all {
      <button
        aria-pressed={wording.standard_size(deck) == size}
        on.click={on.change(Deck { ..deck, width: size.width, height: size.height })}
      >
        {size.label}
      </button>
    }
  </div>
  <div class="fields">
    <NumberField
      label="Width (mm)"
      number={deck.width}
      bounds={bounds.length}
      on.change={on.change(Deck { ..deck, width: value })}
    />
    <NumberField
      label="Height (mm)"
      number={deck.height}
      bounds={bounds.length}
      on.change={on.change(Deck { ..deck, height: value })}
    />
  </div>
  <label>
    "Card stock"
    <select value={deck.stock} on.change={on.change(Deck { ..deck, stock: value })}>
      for stock in CardStock.all { <option value={stock.name}>{stock.label}</option> }
    </select>
  </label>
}

view TokenFields(tokens: Tokens, on.change: Tokens) {
  <div class="segmented" role="group" aria-label="Shape">
    for shape in Shape.all {
      <button aria-pressed={tokens.shape == shape} on.click={on.change(Tokens { ..tokens, shape })}>
        {shape.label}
      </button>
    }
  </div>
  <div class="fields">
    <NumberField
      label={width_label(tokens.shape)}
      number={tokens.width}
      bounds={bounds.length}
      on.change={on.change(Tokens { ..tokens, width: value })}
    />
    if tokens.shape == :rectangle {
      <NumberField
        label="Height (mm)"
        number={tokens.height}
        bounds={bounds.length}
        on.change={on.change(Tokens { ..tokens, height: value })}
      />
    }
    <ThicknessField
      thickness={tokens.thickness}
      on.change={on.change(Tokens { ..tokens, thickness: value })}
    />
  </div>
}

table width_label(shape: Shape) -> Str {
  :round     => "Diameter (mm)"
  :rectangle => "Width (mm)"
  :hexagon   => "Flat to flat (mm)"
}

view BoardFields(board: Board, on.change: Board) {
  <div class="fields">
    <NumberField
      label="Open width (mm)"
      number={board.width}
      bounds={bounds.length}
      on.change={on.change(Board { ..board, width: value })}
    />
    <NumberField
      label="Open height (mm)"
      number={board.height}
      bounds={bounds.length}
      on.change={on.change(Board { ..board, height: value })}
    />
    <ThicknessField
      thickness={board.thickness}
      on.change={on.change(Board { ..board, thickness: value })}
    />
  </div>
  <FoldField label="Fold" board={board} on.change={on.change(value)}/>
}

pub view FoldField(label: Str, board: Board, on.change: Board) {
  <label>
    {label}
    <select value={board.fold} on.change={on.change(Board { ..board, fold: value })}>
      for fold in Fold.all {
        <option value={fold.name}>
          "{fold.label}: {wording.size(Board { ..board, fold }.folded())}"
        </option>
      }
    </select>
  </label>
}

view BitFields(bits: Bits, on.change: Bits) {
  <div class="fields">
    <NumberField
      label="Length (mm)"
      number={bits.length}
      bounds={bounds.bit_size}
      on.change={on.change(Bits { ..bits, length: value })}
    />
    <NumberField
      label="Width (mm)"
      number={bits.width}
      bounds={bounds.bit_size}
      on.change={on.change(Bits { ..bits, width: value })}
    />
    <NumberField
      label="Thickness (mm)"
      number={bits.thickness}
      bounds={bounds.bit_size}
      on.change={on.change(Bits { ..bits, thickness: value })}
    />
  </div>
  <label>
    "Material"
    <select value={bits.material} on.change={on.change(Bits { ..bits, material: value })}>
      for material in Material.all { <option value={material.name}>{material.label}</option> }
    </select>
  </label>
}

view ThicknessField(thickness: Thickness, on.change: Thickness) {
  <label>
    "Thickness"
    <select value={thickness} on.change={on.change(value)}>
      for choice in Thickness.all { <option value={choice.name}>{choice.label}</option> }
    </select>
  </label>
}
