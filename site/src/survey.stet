// The page's state. Only the desk is kept, and the rest follows from it.
import storage
import widgets/dialog
import ./desk { Answer, Desk }
import ./findings
import ./form
import ./pairing
import ./reading { Source, read_list }
import ./sample
import ./sections
import ./shifts { Shift }
import ./visits

live saved = storage.slot("desk", Desk(sample.register, sample.walk))
pub live current = @saved.value

// With the texts set apart, a decision doesn't make the page read the lists again.
live register_text = @current.register
live walk_text = @current.walk
live register_lines = read_list(@register_text, :register)
live walk_lines = read_list(@walk_text, :walk)

pub live register = @register_lines.filter_map(line => line.as_entry())
pub live walk = @walk_lines.filter_map(line => line.as_entry())
pub live strays = (@register_lines + @walk_lines).filter_map(line => line.as_stray())
pub live titles = reading.titles_described(@register_lines)
pub live section_warnings = sections.warnings(@register, @walk, @strays)
pub live is_sample = @register_text == sample.register and @walk_text == sample.walk

pub live found = findings.find(@register, @walk)
pub live offered = @found.map(finding => finding.shift)
pub live undecided = @offered.filter(shift => @current.answer(shift) == :open)
pub live lapsed = @current.lapsed(@offered)
pub live in_force = @current.in_force(@offered)
pub live plots = pairing.lay_out(@register, @strays, @walk, @in_force)
pub live sheets = form.sheets_of(@plots)
pub live has_sections = @sheets.any(sheet => sheet.row.section != "")
pub live to_revisit = @sheets.flat_map(sheet => visits.visits_in(sheet))

pub fn decide(shift: Shift, answer: Answer) { @saved.change(it => it.decide(shift, answer)) }

// The part of the form that a shift would change, as it would then be.
pub fn preview(shift: Shift) -> List<form.Line> {
  changed = pairing.lay_out(@register, @strays, @walk, @in_force + [shift])
    .filter(plot => shift.touches(plot.place))
  form.sheets_of(changed).flat_map(sheet => sheet.lines)
}

pub fn enter(source: Source, text: Str) { @saved.change(it => it.enter(source, text)) }

pub fn tick(question: Str, is_done: Bool) { @saved.change(it => it.tick(question, is_done)) }

pub fn clear() -> Bool { await start_over(Desk("", "")) }

pub fn load_sample() -> Bool { await start_over(Desk(sample.register, sample.walk)) }

// Returns false if the clerk would rather keep her work.
fn start_over(fresh: Desk) -> Bool {
  has_work = not @is_sample and not (@register_text.is_blank() and @walk_text.is_blank())
  question = "Discard both lists and all your decisions?"
  if has_work and not await dialog.confirm(question, accept: "Discard", is_destructive: true) {
    return false
  }

  @saved.set(fresh)
  true
}
