// Gives as many seekers as possible a partner of their own. If each just took the first that fits,
// a worn name that fits two could take the only one that another fits.

// `fits` has each seeker with each partner that would do, the best first. Returns each seeker's
// partner.
pub fn choose(fits: [(Int, Int)]) -> Map<Int, Int> {
  var choices = Map<Int, List<Int>>()
  for (seeker, partner) in fits { choices.get_or_insert(seeker, []).push(partner) }

  // Partners that led nowhere still won't until someone moves, so they aren't tried again till
  // then.
  var holders = Map<Int, Int>(), tried = Set<Int>()
  for newcomer, _ in choices {
    moves = moves_to_seat(newcomer, choices, holders, edit tried)
    for (seeker, partner) in moves { holders[partner] = seeker }
    if not moves.is_empty() { tried = Set() }
  }

  var chosen = Map<Int, Int>()
  for partner, seeker in holders { chosen[seeker] = partner }
  chosen
}

// The shortest chain in which the newcomer takes a partner, whose holder takes another, and so on
// until one is free. It's empty if there's no such chain.
fn moves_to_seat(
  newcomer: Int,
  choices: Map<Int, List<Int>>,
  holders: Map<Int, Int>,
  edit tried: Set<Int>,
) -> List<(Int, Int)> {
  var chains = Deque<(Int, List<(Int, Int)>)>()
  chains.push_back((newcomer, []))
  while chains.pop_front() is some((seeker, moves)) {
    for partner in choices.get(seeker) else [] {
      if tried.has(partner) { continue }
      tried.add(partner)
      longer = moves + [(seeker, partner)]
      holder = holders.get(partner) else return longer
      chains.push_back((holder, longer))
    }
  }

  []
}
