// All that the clerk has entered and decided. Everything else is worked out from this.
import json { Json }
import ./entries { Entry }
import ./pairing { lay_out }
import ./reading { Source, Stray }
import ./shifts { Shift }

pub type Answer = open | accepted | rejected

pub type Desk {
  pub readonly register: Text,
  pub readonly walk: Text,
  accepted: List<Shift> = [],
  rejected: List<Shift> = [],
  ticked: List<Text> = [],
}

pub Desk is Json

pub fn Desk.new(register: Str, walk: Str) -> Desk { Desk { register, walk } }

pub fn Desk.list(self, source: Source) -> Str {
  match source {
    :register => @register
    :walk => @walk
  }
}

pub fn Desk.enter(edit self, source: Source, text: Str) {
  claim every list: Source {
    @list(list) == if list == source { text } else { (old self).list(list) }
  }

  claim identical(self, Desk { ..old self, register: @register, walk: @walk })

  match source {
    :register => @register = text
    :walk => @walk = text
  }
}

pub fn Desk.answer(self, shift: Shift) -> Answer {
  if @accepted.has(shift) { :accepted } else if @rejected.has(shift) { :rejected } else { :open }
}

// To withdraw a shift is to make it open again.
pub fn Desk.decide(edit self, shift: Shift, answer: Answer) {
  claim @register == old @register and @walk == old @walk and @ticked == old @ticked
  claim every other: Shift {
    @answer(other) == if other == shift { answer } else { (old self).answer(other) }
  }

  @accepted.retain(other => other != shift)
  @rejected.retain(other => other != shift)
  if answer == :accepted { @accepted.push(shift) }
  if answer == :rejected { @rejected.push(shift) }
}

// A shift counts only while the lists still bear it out. Otherwise a clerk who corrected her
// numbering would have those stones moved a second time.
pub fn Desk.in_force(self, offered: [Shift]) -> List<Shift> {
  claim every shift: Shift {
    result.has(shift) == (offered.has(shift) and @accepted.has(shift))
  }

  offered.filter(shift => @answer(shift) == :accepted)
}

// These were accepted, but the lists have changed since.
pub fn Desk.lapsed(self, offered: [Shift]) -> List<Shift> {
  @accepted.filter(shift => not offered.has(shift))
}

pub fn Desk.is_ticked(self, question: Str) -> Bool { @ticked.has(question) }

pub fn Desk.tick(edit self, question: Str, is_done: Bool) {
  claim identical(self, Desk { ..old self, ticked: @ticked })
  claim every other: Text {
    @is_ticked(other) == if other == question { is_done } else { (old self).is_ticked(other) }
  }

  @ticked.retain(other => other != question)
  if is_done { @ticked.push(question) }
}

// The shifts in force depend only on the answers as they now stand, and not on the order they were
// given in. With `decide`'s claim, that means that shifts can be withdrawn in any order.
pub proof fn only_the_answers_count(one: Desk, other: Desk, offered: [Shift]) {
  require every shift: Shift { one.answer(shift) == other.answer(shift) }
  claim one.in_force(offered) == other.in_force(offered)

  if offered.last() is some(last) {
    only_the_answers_count(one, other, offered[..offered.size - 1])
  }
}

pub proof fn withdrawing_restores_the_pairings(
  desk: Desk,
  shift: Shift,
  offered: [Shift],
  register: [Entry],
  strays: [Stray],
  walk: [Entry],
) {
  require desk.answer(shift) == :open

  spec withdrawn = after(after(desk, shift, :accepted), shift, :open)
  claim lay_out(register, strays, walk, withdrawn.in_force(offered))
    == lay_out(register, strays, walk, desk.in_force(offered))

  only_the_answers_count(withdrawn, desk, offered)
}

pub fn after(take desk: Desk, shift: Shift, answer: Answer) -> Desk {
  desk.decide(shift, answer)
  desk
}
