import ./entries { Place, Row }
import ./helpers { pick }
import ./places { read_place }

// Which of the plots from 1 to 120 in this row the line may speak of.
fn mentioned(line: Str, row: Str, heading: Str = "") -> List<Int> {
  spans = spans_in(line, heading, read_place(line, heading)?.0.row.label else heading)
  List
    .filled_by(120, at => Int(at) + 1)
    .filter(number => spans.any(span => span.has(Place { row: Row { label: row }, number })))
}

test "a plot is found wherever it is on the line" {
  line = each(
    "A2a, Ann Clark, 1873",
    "417, A2, Ann Clark, 1873",
    "North, A, 2, Ann Clark, 1873",
    "Ann Clark, 1873, row a, plot 2",
    "417, plot 2, row A, Ann Clark, 1873",
    "B7, Ann Clark, 1873, moved to A-2",
  )
  expect mentioned(line, "A") == [2]
  for start in ["3/2a", "417, 3/2", "417, 3, 2", "North, Row 3, plot 2"] {
    expect mentioned("{start}, Ann Clark, 1873", "3") == [2]
  }

  expect mentioned("North, 2, Ann", "NORTH") == [2]
  expect mentioned("A1, Ann Clark, 1873, also plot 2", "A") == [1, 2]
}

test "a list has just its own plots, and a range has those between them too" {
  for list in ["A3 & A5", "A3 and 5", "A-3, A-5", "A3/5", "A3a + 5b", "Row A, plots 3 or 5"] {
    expect mentioned("{list}, Ann Clark, 1873", "A") == [3, 5]
  }

  for range in ["A3-5", "A3 – A5", "A3 to 5", "A5-3", "A-3 to A-5"] {
    expect mentioned("{range} May Clark, 1873", "A") == [3, 4, 5]
  }

  expect mentioned("A101-3, Ann", "A") == [101, 102, 103]
  expect mentioned("Row North, 1-2, Ann", "NORTH") == [1, 2]
  expect mentioned(each("3/5-7, Ann", "3/5-3/7, Ann", "3, 5-7, Ann"), "3") == [5, 6, 7]
}

test "bare numbers are in the heading's row" {
  heading = each("", "A", "7", "NORTH 2")
  expect mentioned("{each("1-2", "1 & 2", "1/2", "1a, 2")}, Ann", heading, heading: heading)
    == [1, 2]
  expect mentioned("3/4, Ann", "3", heading: "3") == [4]
  expect mentioned("3a, Ann", "3", heading: "3") == [3]
}

test "a date or an age isn't a plot" {
  line = each(
    "A7, Ann Clark, 12, 1890",
    "A7, 12 May 1890, Ann Clark",
    "A7, May 12th, 189?, Ann Clark",
    "A7, 4/6/1890, Ann Clark",
    "A7 - 1890 - Ann Clark",
    "A7 Ann Clark b. 9 March 1820 d. 4.6.1890 aged 70",
  )
  expect mentioned(line, "A") == [7]
  expect ["B", "D", "4", "12"].all(row => mentioned(line, row).is_empty())
}

const range_joints: List<Text> = [
  "-", "--", " – ", "—", "\u{2010}", " \u{2011} ", "\u{2212}", "~", "..", "...", " … ", " to ",
  " through ", " thru ", " up to ",
]

test "a range has all its plots, however its ends and its joint are written" (
  joint: u8,
  start: u8,
  length: u8,
) {
  first = Int(start) % 100 + 1
  last = first + Int(length) % 19 + 1
  row = each("A", "7")
  ends: List<Text> = ["{row}/", "Row {row}, plot "]
  for from in ends {
    for to in ends + ["", "plot "] {
      range = "{from}{first}{pick(range_joints, joint)}{to}{last}"
      for after in ["Ann Clark, 1873", "March 1873, Ann Clark"] {
        found = mentioned("{range}, {after}", row)
        expect List.filled_by(last - first + 1, at => first + at).all(plot => found.has(plot))
      }
    }
  }
}
