// What a recorder may do next, for the tests that draw a series of moves. A test that's about just
// some kinds of move narrows `Move` with a `where`.
import ./samples { Name }
import ./village { Ruling, Told }

// The middle two are the days of `village.enter_overnight`.
pub const days: List<Text> = ["2026-10-30", "2026-10-31", "2026-11-01", "2026-11-02"]
pub const months: List<Text> = ["2026-10", "2026-11"]

type OneOrTwo = Int where 1 <= it <= 2
type OneToThree = Int where 1 <= it <= 3
type OneToNine = Int where 1 <= it <= 9
type Day = Int where 0 <= it <= 3  // Its position in `days`.
type MiddleDay = Int where 1 <= it <= 2

type Figures = List<(OneToThree, Name)> where it.size <= 3

pub data Telling {
  fisher: OneToThree,
  ground: OneOrTwo,
  day: Day,
  is_total: Bool,
  figures: Figures,
}

pub fn Telling.told(self, boat: Int) -> Told {
  Told {
    fisher: @fisher,
    scope: if @is_total { :boat_total } else { :share },
    figures: @figures.map(((count, name)) => (Int(count), name)),
    boat,
    ground: @ground,
    day: days[@day],
  }
}

pub type Stated = List<(OneToNine, Name)> where it.size <= 3

pub data Proposal {
  figures: Stated? = none,
  day: Day? = none,
  ground: OneOrTwo? = none,
  overrule: Bool = false,
}

fn Proposal.ruling(self) -> Ruling {
  Ruling {
    figures: @figures.map(stated => stated.map(((count, name)) => (Int(count), name))),
    day: @day.map(at => copy days[at]),
    ground: @ground.map(ground => Int(ground)),
    overrule: @overrule,
  }
}

// Picks one of the current trips that the move hasn't named yet.
type Pick = u8
type Picks = List<Pick> where 2 <= it.size <= 4

pub type Move =
  | enter(boat: OneOrTwo, telling: Telling)
  | merge(Pick, Pick)
  | merge_several(Picks)
  | separate(Pick)
  | withdraw(Pick)
  | dismiss(Pick, Pick)
  | undo(Pick, Pick)
  | reopen(Pick)
  | settle(Pick, Proposal)
  // Many drawn proposals are refused, so these are two kinds of settlement that seldom are.
  | overrule(Pick, Stated)
  | amend(Pick, day: MiddleDay?, ground: OneOrTwo?, overrule: Bool)

pub fn Move.picks(self) -> List<Pick> {
  match self {
    :enter(_, _) => []
    :separate(one) | :withdraw(one) | :reopen(one) => [one]
    :settle(one, _) | :overrule(one, _) | :amend(one, _, _, _) => [one]
    :merge(one, other) | :dismiss(one, other) | :undo(one, other) => [one, other]
    :merge_several(picks) => picks
  }
}

// Takes the trips that the move names out of `current`, for as long as there are any.
pub fn Move.take_named<T>(self, edit current: List<T>) -> List<T> {
  @picks().first_items(current.size).map(pick => current.remove(Int(pick) % current.size))
}

// What the move settles its trip at, if it's a settlement.
pub fn Move.ruling(self) -> Ruling? {
  proposal = match self {
    :settle(_, proposal) => proposal
    :overrule(_, figures) => Proposal { figures, overrule: true }
    :amend(_, day, ground, overrule) => Proposal { day: day.map(at => Day(at)), ground, overrule }
    else => return none
  }

  proposal.ruling()
}
