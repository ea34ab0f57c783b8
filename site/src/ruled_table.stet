import extra/data_table { Query }
import ./entries { Detail }
import ./form { Line }
import ./outcomes { Outcome }

// The lines stay in walking order, and are all on one page so that they all get printed.
pub view RuledTable(label: Str, lines: List<Line>) {
  // A long table's titles are printed on each of its pages, so one of them gives the section.
  live margin = "Seen on the ground{lines.first()?.place.row.suffix() else ""}"
  live columns = [
    data_table.column("plot", "Plot", cell_class: "plot", has_data: false),
    data_table.column(
      "register",
      "The register says",
      sortable: false,
      cell_class: "register wrap",
    ),
    data_table.column("stone", "Stone", sortable: false, cell_class: "stone"),
    data_table.column(
      "inscription",
      "The notes say",
      sortable: false,
      cell_class: "inscription wrap",
    ),
    data_table.column("outcome", "Result", sortable: false, cell_class: "result wrap"),
    data_table.column("margin", @margin, cell_class: "margin", has_data: false),
  ]
  live table =
    data_table.table(lines, line => line.id, @columns, Query { page_size: max(lines.size, 1) })

  <data_table.Table table={@table} label={label} class="ruled" cards={false}>
    view row(index, row) {
      <data_table.TableRow
        table={@table}
        index={index}
        row={row}
        cell={Cell}
        class.begins-plot={row.record.begins_plot}
        class.unresolved={row.record.outcome.errand is not none}
      />
    }
  </data_table.Table>
}

view Cell(line: Line, field: Text) {
  match field {
    "plot" => <span class.sr-only={not line.begins_plot}>{line.place.label()}</span>
    "register" => {
      "{line.register}"
      if not line.details.is_empty() { <Details details={line.details}/> }
    }
    "stone" => <span class.shifted={line.is_shifted}>{line.stone}</span>
    "inscription" => "{line.inscription}"
    "outcome" => {
      <span class="status {tone(line.outcome)}">{line.outcome.label}</span>
      if not line.explanation.is_empty() { <small>{line.explanation}</small> }
    }
    else => {}
  }
}

view Details(details: List<Detail>) {
  <div class="details">
    for at, detail in details key at {
      <small>
        if not detail.title.is_empty() { <i>"{detail.title}: "</i> }
        {detail.text}
      </small>
      " "
    }
  </div>
}

fn tone(outcome: Outcome) -> Literal {
  if outcome.is_match() { "success" } else if outcome.errand is none { "settled" } else { "danger" }
}
