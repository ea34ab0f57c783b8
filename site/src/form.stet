// Writes out the ruled form, with a sheet for each row of the cemetery.
import fields
import ./entries { Place }
import ./outcomes { Outcome, outcome }
import ./pairing { Plot }
import ./remarks { Unmatched, remark }

pub data Line {
  id: Text,
  place: Place,
  begins_plot: Bool,
  register: Text,
  stone: Text,
  is_shifted: Bool,
  inscription: Text,
  outcome: Outcome,
  remark: Text,
}

pub Line is fields.Fields

pub data Sheet { key row: Text, plots: List<Plot> = [], lines: List<Line> = [] }

pub fn Sheet.title(self) -> Text {
  if @row.is_empty() { "Unnamed row" } else { "Row {@row}" }
}

pub fn Sheet.is_walked(self) -> Bool { @plots.any(plot => plot.is_walked) }

pub fn sheets_of(plots: [Plot]) -> List<Sheet> {
  unmatched = Unmatched(plots)
  var sheets = Map<Text, Sheet>()
  for plot in plots {
    edit sheet = sheets.get_or_insert(plot.place.row, Sheet { row: plot.place.row })
    sheet.plots.push(plot)
    sheet.lines.append(lines_of(plot, unmatched))
  }

  sheets.values()
}

fn lines_of(plot: Plot, unmatched: Unmatched) -> List<Line> {
  List.filled_by(plot.pairs.size, at => {
    pair = plot.pairs[at]
    Line {
      id: "{plot.place.label()} {at}",
      place: plot.place,
      begins_plot: at == 0,
      register: pair.registered?.words() else "",
      stone: pair.noted.map(entry => "{entry.place.number}") else "",
      is_shifted: pair.noted is some(entry) and entry.place != plot.place,
      inscription: pair.noted?.words() else "",
      outcome: outcome(plot, pair),
      remark: remark(plot, pair, unmatched),
    }
  })
}
