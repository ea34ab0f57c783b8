// Says how the lines that are read may differ from those that were written. Nothing here runs.

// Each line is as it was written, but that those from one unpaired quote to the next may be joined.
pub spec fn is_rejoined(lines: [Text], written: [Text]) -> Bool {
  if lines.size != written.size { return false }
  if lines.is_empty() { return true }
  last = lines.size - 1
  (lines[last] == written[last] and is_rejoined(lines[..last], written[..last]))
    or any from in 0..last {
      is_joined_run(lines[from..], written[from..]) and is_rejoined(lines[..from], written[..from])
    }
}

// The first line has the whole run, with a space for each line break, and the rest are blank.
pub spec fn is_joined_run(lines: [Text], run: [Text]) -> Bool {
  lines.size == run.size
    and is_quoted_run(run)
    and lines[0] == run.join(" ")
    and every at in 1..lines.size { lines[at] == "" }
}

pub spec fn is_quoted_run(run: [Text]) -> Bool {
  run.size >= 2 and every at in 0..run.size {
    has_unpaired_quote(run[at]) == (at == 0 or at == run.size - 1)
  }
}

pub spec fn has_unpaired_quote(line: Str) -> Bool { line.bytes.count(c => c == '"') % 2 == 1 }

// All that some lines say, in order, whatever their spaces and line breaks.
pub spec fn ink_of(lines: [Text]) -> [u8] { lines.flat_map(line => ink_in(line)) }

spec fn ink_in(line: [u8]) -> [u8] { line.filter(c => c != ' ') }

pub proof fn rejoining_keeps_the_text(lines: [Text], written: [Text]) {
  require is_rejoined(lines, written)
  claim ink_of(lines) == ink_of(written)

  if not lines.is_empty() {
    spec last = lines.size - 1
    if lines[last] == written[last] and is_rejoined(lines[..last], written[..last]) {
      rejoining_keeps_the_text(lines[..last], written[..last])
    } else {
      prove every from in 0..last {
        if is_joined_run(lines[from..], written[from..])
            and is_rejoined(lines[..from], written[..from]) {
          ink_of(lines) == ink_of(written)
        }
      } by {
        rejoining_keeps_the_text(lines[..from], written[..from])
        a_joined_run_keeps_its_text(lines[from..], written[from..])
        ink_splits(written, from)
      }
    }
  }
}

proof fn ink_splits(lines: [Text], at: Int) {
  require 0 <= at <= lines.size
  claim ink_of(lines) == ink_of(lines[..at]) + ink_of(lines[at..])
}

proof fn a_joined_run_keeps_its_text(lines: [Text], run: [Text]) {
  require is_joined_run(lines, run)
  claim ink_of(lines) == ink_of(run)

  ink_splits(lines, 1)
  joining_adds_only_spaces(run)
}

proof fn joining_adds_only_spaces(run: [Text]) {
  claim ink_in(run.join(" ")) == ink_of(run)

  if run.size > 1 { joining_adds_only_spaces(run[..run.size - 1]) }
}
