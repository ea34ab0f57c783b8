import ./form { Sheet }
import ./scene { Grave, Scene, Stone }
import ./shifts { Shift }

const column_width = 80
const height = 204

// A longer row would be too small to read on paper.
const most_printed_columns = 22

const outlines: List<Literal> = [
  "M-34 88V36a34 32 0 0 1 68 0V88Z",
  "M-34 88V26h8a26 21 0 0 1 52 0h8V88Z",
  "M-34 88V40Q-34 12 0 2Q34 12 34 40V88Z",
  "M-34 88V20Q-22 20 -16 13Q0 -1 16 13Q22 20 34 20V88Z",
]

pub view RowDrawing(number: Int, title: Str, sheet: Sheet, proposed: List<Shift>) {
  live row = Scene(sheet.plots)
  live width = @row.width * column_width

  // A long row opens at its first slip, which could otherwise be out of sight.
  task show_first_slip {
    stone = @row.stones.first_where(it => @row.destination(it, proposed) is not none) else return
    await next_draw()
    Window.scroll("drawing-{number}", max(stone.column - 2, 0) * column_width, 0)
  }

  <div
    id="drawing-{number}"
    class="drawing"
    class.screen-only={@row.width > most_printed_columns}
    tabindex="0"
  >
    <svg
      viewBox="0 0 {@width} {height}"
      width="{@width}"
      role="img"
      aria-label="The stones of {title} above its plots. The form below says the same."
    >
      <rect class="turf" y="86" width="{@width}" height="5" rx="2"/>
      for grave in @row.graves { <GraveShape grave={grave}/> }
      for stone in @row.stones {
        <StoneShape stone={stone} destination={@row.destination(stone, proposed)}/>
      }
    </svg>
  </div>
}

fn middle(column: Int) -> Int { column * column_width + column_width / 2 }

view GraveShape(grave: Grave) {
  <g class="grave" class.needs-visit={grave.needs_visit} style.translate="{middle(grave.column)}px">
    if grave.is_unmarked_burial {
      <path class="mound" d="M-35 87Q0 62 35 87Z"/>
      <text class="absent" y="64">
        if grave.is_walked { "no stone" } else { "not seen" }
      </text>
    }
    <rect x="-37" y="130" width="{grave.width * column_width - 6}" height="72" rx="3"/>
    <g style.translate="{(grave.width - 1) * column_width / 2}px">
      <text class="place" y="146">{grave.place.label()}</text>
      <Caption lines={grave.caption} top={163}/>
    </g>
  </g>
}

view StoneShape(stone: Stone, destination: Int?) {
  <g class="headstone" class.matched={stone.is_matched} style.translate="{middle(stone.column)}px">
    if destination is some(column) {
      reach = (column - stone.column) * column_width
      <path class="arrow" d="M0 93C0 116 {reach} 100 {reach} 127m-5 -6l5 6l4 -7"/>
    } else {
      <path class="tie" d="M0 93V128"/>
    }
    <path class="slab" d={outlines[stone.place.number % outlines.size]}/>
    <text class="place" y="26">{stone.place.number}</text>
    <Caption lines={stone.caption} top={46}/>
  </g>
}

view Caption(lines: List<Text>, top: Int) {
  for at, line in lines key at {
    // A long name is squeezed to fit.
    <text
      class="caption"
      y="{top + 15 * at}"
      textLength={if line.char_count() > 10 { 62 } else { none }}
      lengthAdjust="spacingAndGlyphs"
    >
      {line}
    </text>
  }
}
