// One printing sheet, drawn to scale. The drawing's units are millimeters.
import ../rules/outline { Outline }
import ../rules/parts { Part }
import ../rules/printing { Job }
import ./piece { Piece }

pub view SheetDrawing(job: Job, number: Int, parts: [Part]) {
  (sheet, designs) = (job.layout.sheet, Map.of(parts, part => (part.id, part.design)))
  Outline { width, height } = sheet.outline

  <svg
    class="sheet"
    class.chipboard={job.stock is :punchboard(_)}
    viewBox="0 0 {width} {height}"
    aria-hidden="true"
  >
    <rect class="margin" width={width} height={height}/>
    <rect
      class="printable"
      x={sheet.margin}
      y={sheet.margin}
      width={width - 2 * sheet.margin}
      height={height - 2 * sheet.margin}
    />
    for i, spot in job.layout.spots_on(number) key i {
      part_id = job.layout.part_at(spot)
      design = designs.get(part_id) else continue
      <g data-tone={piece.tone(part_id)}>
        <rect
          class="bleed"
          x={spot.x - sheet.bleed}
          y={spot.y - sheet.bleed}
          width={spot.outline.width + 2 * sheet.bleed}
          height={spot.outline.height + 2 * sheet.bleed}
        />
        <Piece design={design} frame={piece.frame_at(spot.x, spot.y, spot.outline)}/>
      </g>
    }
  </svg>
}
