import ./helpers { pick, questions }

const register_lines: List<Text> = [
  "A1, Ann Hale, 1890",
  "A1-2, Tom Dunn, 1891",
  "A3a, Eve Crane, 1892",
  "A3, vacant",
  "Abe Gale",
  "B1, Ivy Frost, 1893",
]

const note_lines: List<Text> = [
  "A1 Ann Hale 1850", "A2 no stone", "A3 no stone", "A4 gap", "A5 Eve Crane 1892", "C1 no stone",
]

fn with_above_each(lines: [Text], above: Str) -> Text { above + lines.join("\n{above}") }

type Picks = List<u8> where it.size <= 20

test "lines that say nothing change no tick" (buried: Picks, noted: Picks) {
  register: List<Text> = buried.map(it => pick(register_lines, it))
  walk: List<Text> = noted.map(it => pick(note_lines, it))
  above = each("\n", "# checked\n")
  expect questions(with_above_each(register, above), with_above_each(walk, above))
    == questions(register.join("\n"), walk.join("\n"))
}
