import ./form
import ./helpers { pick, plots_of }

const register_lines: List<Text> = [
  "A1, Ann Hale, 1890",
  "A1-2, Tom Dunn, 1891",
  "A3a, Eve Crane, 1892",
  "A3, vacant",
  "Abe Gale",
  "B1, Ivy Frost, 1893",
]

const note_lines: List<Text> = [
  "A1 Ann Hale 1850", "A2 no stone", "A3 no stone", "A4 gap", "A5 Eve Crane 1892", "C1 no stone",
]

fn questions(register: [Text], walk: [Text], above_each: Str) -> List<Text> {
  joint = "\n{above_each}"
  plots = plots_of(above_each + register.join(joint), above_each + walk.join(joint))
  form.sheets_of(plots).flat_map(visits_in).map(visit => visit.question())
}

type Picks = List<u8> where it.size <= 20

test "lines that say nothing change no tick" (buried: Picks, noted: Picks) {
  register: List<Text> = buried.map(it => pick(register_lines, it))
  walk: List<Text> = noted.map(it => pick(note_lines, it))
  expect questions(register, walk, each("\n", "# checked\n")) == questions(register, walk, "")
}
