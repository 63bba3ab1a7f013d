// What I've earned, and where I've had help. Neither is ever taken back.
import json { Json }
import ./puzzle { Level }

// Towns at different levels have nothing in common, even if they share a number.
pub data Address { level: Level, town_number: u32 }

pub type Stars = Int where 1 <= it <= 3

pub type Scorecard { pub readonly best: Map<Address, Stars>, pub readonly helped: Set<Address> }
  // No star is lost, and no help is forgotten.
  claim every method {
    every town: Address {
      stars_in(self, town) >= stars_in(old self, town)
        and (@helped.has(town) or not (old @helped).has(town))
    }
  }

pub Scorecard is Json

// This is 0 for a town that I haven't won.
pub spec fn stars_in(card: Scorecard, town: Address) -> Int {
  if card.best.get(town) is some(stars) { stars } else { 0 }
}

pub fn Scorecard.new() -> Scorecard {
  claim result.best.is_empty() and result.helped.is_empty()

  Scorecard { best: Map(), helped: Set() }
}

pub fn Scorecard.note_help(edit self, town: Address) { @helped.add(town) }

// Returns what this win earns, which may be less than the town's best.
pub fn Scorecard.note_win(edit self, town: Address, makes_par: Bool) -> Stars {
  earned: Stars = if @helped.has(town) { 1 } else if makes_par { 3 } else { 2 }
  edit best = @best.get_or_insert(town, earned)
  best = max(best, earned)
  earned
}

// Lists the towns that I've won, by level and then number.
pub fn Scorecard.wins(self) -> List<(Address, Stars)> {
  @best.map((town, stars) => (town, stars)).sorted_by(((town, _)) => (town.level, town.town_number))
}
