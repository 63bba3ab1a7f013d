// What I've earned, and where I've had help. Neither is ever taken back.
import json { Json }
import ./puzzle { Address }

pub type Stars = Int where 1 <= it <= 3

pub type Scorecard { pub readonly best: Map<Address, Stars>, pub readonly helped: Set<Address> }
  // No star is lost, and no help is forgotten.
  claim every method {
    every address: Address {
      stars_in(self, address) >= stars_in(old self, address)
        and (@helped.has(address) or not (old @helped).has(address))
    }
  }

pub Scorecard is Json

// This is 0 for a town that I haven't won.
pub spec fn stars_in(card: Scorecard, address: Address) -> Int {
  if card.best.get(address) is some(stars) { stars } else { 0 }
}

pub fn Scorecard.new() -> Scorecard {
  claim result.best.is_empty() and result.helped.is_empty()

  Scorecard { best: Map(), helped: Set() }
}

pub fn Scorecard.note_help(edit self, address: Address) { @helped.add(address) }

// Returns what this win earns, which may be less than the town's best.
pub fn Scorecard.note_win(edit self, address: Address, makes_par: Bool) -> Stars {
  earned: Stars = if @helped.has(address) { 1 } else if makes_par { 3 } else { 2 }
  edit best = @best.get_or_insert(address, earned)
  best = max(best, earned)
  earned
}

// Lists the towns that I've won, by level and then number.
pub fn Scorecard.wins(self) -> List<(Address, Stars)> {
  @best
    .map((address, stars) => (address, stars))
    .sorted_by(((address, _)) => (address.level, address.town_number))
}
