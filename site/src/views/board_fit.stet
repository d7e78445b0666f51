// Draws each board open, and then folded over the floor of the box, to one scale.
import ../rules/game_box { GameBox }
import ../rules/outline { Outline }
import ../rules/parts { Board, Part }
import ../rules/wording
import ../state
import ./design_fields { FoldField }
import ./piece

pub view BoardFits() {
  if state.project.parts.any(part => part.design is :board(_)) {
    <section id="boards" class="panel" tabindex="-1">
      <hgroup>
        <h2>"Boards"</h2>
        <p>
          "Each board has to lie flat in the box once it's folded, or the request can't be finished."
        </p>
      </hgroup>
      <div class="boards">
        for part in state.project.parts {
          if part.design is :board(board) {
            <BoardFit part={part} board={board} box={state.project.box}/>
          }
        }
      </div>
    </section>
  }
}

view BoardFit(part: Part, board: Board, box: GameBox) {
  <div class="board" class.misfit={not box.holds(part.design)} data-tone={piece.tone(part.id)}>
    <div class="mat"><Diagram board={board} box={box}/></div>
    <FoldField
      label={part.title()}
      board={board}
      on.change={state.change_part(part.id, it => it.design = :board(value))}
    />
    <p class="verdict">{verdict(board, box)}</p>
  </div>
}

fn verdict(board: Board, box: GameBox) -> Text {
  clearance = box.clearance(board.folded())
  if clearance < 0 { return "Sticks out by {-clearance} mm" }
  if not box.holds(:board(board)) {
    return "Too thick, at {wording.millimeters(board.folded_microns())}"
  }

  "Fits, with {clearance} mm to spare"
}

fn landscape(outline: Outline) -> Outline {
  if outline.width < outline.height { outline.turned() } else { outline }
}

view Diagram(board: Board, box: GameBox) {
  open = landscape(Outline { width: board.width, height: board.height })
  (folded, floor) = (landscape(board.folded()), landscape(box.floor()))
  gap = (open.width + floor.width) / 8
  box_x = open.width + gap
  (width, height) = (box_x + max(floor.width, folded.width), max(open.height, floor.height))

  <svg viewBox="0 {-height / 2} {width} {height}" aria-hidden="true">
    <OpenBoard outline={open} board={board}/>
    <path
      class="arrow"
      d="M{open.width + gap / 4} 0h{gap / 2}m{-gap / 6} {-gap / 6}l{gap / 6} {gap / 6}l{-gap / 6} {gap / 6}"
    />
    <g transform="translate({box_x} {-max(floor.height, folded.height) / 2})">
      <rect class="floor" width={floor.width} height={floor.height}/>
      <rect class="folded" width={folded.width} height={folded.height}/>
      <rect
        class="panel-inside"
        width={min(folded.width, floor.width)}
        height={min(folded.height, floor.height)}
      />
      <rect class="walls" width={floor.width} height={floor.height}/>
    </g>
  </svg>
}

view OpenBoard(outline: Outline, board: Board) {
  Outline { width, height } = outline

  <g transform="translate(0 {-height / 2})">
    <rect class="open" width={width} height={height}/>
    for crease in 1..board.fold.long_panels {
      <path class="crease" d="M{width * crease / board.fold.long_panels} 0v{height}"/>
    }
    for crease in 1..board.fold.short_panels {
      <path class="crease" d="M0 {height * crease / board.fold.short_panels}h{width}"/>
    }
  </g>
}
