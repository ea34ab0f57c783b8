// Writes out the ruled form, with a sheet for each row of the cemetery.
import fields
import ./doubts
import ./entries { Detail, Entry, Place, Row }
import ./explanations { Unmatched, explanation }
import ./outcomes { Outcome, outcome }
import ./pairing { Pair, Plot }
import ./reading { Source }

pub data Line {
  id: Text,
  place: Place,
  begins_plot: Bool,
  register: Text,
  details: List<Detail>,
  // The register's words, as a tick knows them.
  ticked_as: Text,
  stone: Text,
  is_shifted: Bool,
  inscription: Text,
  outcome: Outcome,
  explanation: Text,
  // The line of either list that puts this plot in doubt, as a tick knows it.
  cause_ticked_as: Text,
}

pub Line is fields.Fields

pub data Sheet { key row: Row, plots: List<Plot> = [], lines: List<Line> = [] }

pub fn Sheet.title(self, has_sections: Bool) -> Text {
  row = if @row.label.is_empty() { "Unnamed row" } else { "Row {@row.label}" }
  @row.section_title(has_sections).map(section => "{section} · {row}") else row
}

pub fn Sheet.is_walked(self) -> Bool { @plots.any(plot => plot.is_walked) }

// Whether a line says what this pair has, and what it comes to.
pub spec fn Line.shows(self, plot: Plot, pair: Pair) -> Bool {
  has_register = match pair.registered {
    some(entry) => @register == entry.words() and @details == entry.details
    none => @register == "" and @details.is_empty()
  }

  has_notes = match pair.noted {
    some(entry) => @inscription == entry.words()
      and @stone == "{entry.place.number}"
      and @is_shifted == (entry.place != plot.place)
    none => @inscription == "" and @stone == "" and not @is_shifted
  }

  has_outcome = outcome(plot, pair) returns _ and @outcome == outcome(plot, pair)
  @place == plot.place and has_register and has_notes and has_outcome
}

pub spec fn are_lines_for(lines: [Line], plots: [Plot]) -> Bool {
  has_all = every plot in plots {
    every pair in plot.pairs {
      any line in lines { line.shows(plot, pair) }
    }
  }

  has_no_others = every line in lines {
    any plot in plots {
      any pair in plot.pairs { line.shows(plot, pair) }
    }
  }

  has_all and has_no_others
}

// What the form has for one entry. Only the notes give a stone's number.
pub data Quote { source: Source, place: Place, stone: Text, words: Text }

pub spec fn Line.quotes(self, quote: Quote) -> Bool {
  @place == quote.place and quote.words != "" and match quote.source {
    :register => @register == quote.words
    :walk => @inscription == quote.words and @stone == quote.stone
  }
}

pub spec fn Quote.is_of(self, entry: Entry) -> Bool {
  entry.words() == @words and (@source == :register or "{entry.place.number}" == @stone)
}

pub spec fn times_quoted(sheets: [Sheet], quote: Quote) -> Int {
  sheets.sum(sheet => sheet.lines.count(line => line.quotes(quote)))
}

pub spec fn times_paired(plot: Plot, quote: Quote) -> Int {
  if plot.place != quote.place { return 0 }
  plot.pairs.count(pair => pair.entry_from(quote.source) is some(entry) and quote.is_of(entry))
}

pub fn sheets_of(plots: [Plot]) -> List<Sheet> {
  // Each row has one sheet, which has all of its plots.
  claim every plot in plots { result.any(sheet => sheet.row == plot.place.row) }
  claim every later in 0..result.size {
    every at in 0..later { result[at].row != result[later].row }
  }

  claim every sheet in result {
    sheet.plots == plots.filter(plot => plot.place.row == sheet.row)
  }

  // A sheet has a line for each pair, and no others.
  claim every sheet in result { are_lines_for(sheet.lines, sheet.plots) }
  claim every quote: Quote {
    times_quoted(result, quote) == plots.sum(plot => times_paired(plot, quote))
  }

  unmatched = Unmatched(plots)
  var sheets = Map<Row, Sheet>()
  for done, plot in plots {
    invariant every earlier in plots[..done] { sheets.has(earlier.place.row) }
    invariant every row, sheet in sheets { sheet.row == row }
    invariant every row, sheet in sheets {
      sheet.plots == plots[..done].filter(it => it.place.row == row)
    }

    invariant every _, sheet in sheets { are_lines_for(sheet.lines, sheet.plots) }
    invariant every quote: Quote {
      times_quoted(sheets.values(), quote) == plots[..done].sum(it => times_paired(it, quote))
    }

    edit sheet = sheets.get_or_insert(plot.place.row, Sheet { row: plot.place.row })
    sheet.plots.push(plot)
    sheet.lines.append(lines_of(plot, unmatched))
  }

  sheets.values()
}

fn lines_of(plot: Plot, unmatched: Unmatched) -> List<Line> {
  claim result.size == plot.pairs.size
  claim every at in 0..result.size { result[at].shows(plot, plot.pairs[at]) }
  claim every quote: Quote {
    result.count(line => line.quotes(quote)) == times_paired(plot, quote)
  }

  List.filled_by(plot.pairs.size, at => {
    pair = plot.pairs[at]
    Line {
      id: "{plot.place.label()} {at}",
      place: plot.place,
      begins_plot: at == 0,
      register: pair.registered?.words() else "",
      details: pair.registered?.details else [],
      ticked_as: pair.registered?.tick_words() else "",
      stone: pair.noted.map(entry => "{entry.place.number}") else "",
      is_shifted: pair.noted is some(entry) and entry.place != plot.place,
      inscription: pair.noted?.words() else "",
      outcome: outcome(plot, pair),
      explanation: explanation(plot, pair, unmatched),
      cause_ticked_as: doubts.line_for_tick(plot.doubts),
    }
  })
}
