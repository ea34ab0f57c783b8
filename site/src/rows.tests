// A row may be written down in several goes, each under its own heading.
import ./helpers { Report, report }

const five_burials = """
  A1, Josiah Pennick, 1868
  A2, Ann Clark, 1873
  A3, Lydia Sowerby, 1876
  A4, Enoch Thwaite, 1878
  B1, George Maltby, 1894
  """

test "stones under a later heading go on from where their row stopped" {
  (one, two) = each(("", ""), ("1 ", "2 "))
  walk = """
    Row A
    {one}Josiah Pennick 1868
    {two}Ann Clark 1873
    Row B
    George Maltby 1894
    {each("Row A (continued)", "Row A", "Row A continued", "Row A cont.")}
    Lydia Sowerby 1876
    Enoch Thwaite 1878
    """
  expect report(five_burials, walk) == Report {
    stones: ["1", "2", "3", "4", "1"],
    results: List.filled(5, "Match."),
    findings: [],
    revisits: [],
  }
}
