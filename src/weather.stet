// A week's forecast, and the dice that settle it. Both are drawn before the first move, and nothing
// here can change them afterward.
import random { Rng }
import ./calendar { Turn, turns_per_week }

pub type Percent = Int where 0 <= it <= 100
type Roll = Int where 0 <= it < 100

// The units of rain that land on each section of a roof in one turn.
pub type Rain = Int where 0 <= it <= 9

// What the player is shown: `rain` falls with this chance, and otherwise none does.
pub data Odds { chance: Percent, rain: Rain }

type Spell { odds: Odds, roll: Roll }

pub type Weather { spells: List<Spell> } where spells.size == turns_per_week

// A wet night brings as much rain as this many wet hours.
const night_length = 3

pub fn Weather.new(seed: Int) -> Weather {
  var rng = random.new(seed)
  var forecast = List<Odds>()
  while forecast.size < turns_per_week {
    forecast.append(fair_stretch(edit rng))
    forecast.append(front(edit rng))
  }

  var spells = List<Spell>()
  for turn in 0..turns_per_week {
    var odds = forecast[turn]
    if calendar.is_night(turn) { odds.rain *= night_length }
    spells.push(Spell { odds, roll: rng.below(100) })
  }

  Weather { spells }
}

fn fair_stretch(edit rng: Rng) -> List<Odds> {
  List.filled_by(rng.between(4, 9), _ => Odds { chance: 5 * rng.below(4), rain: 1 })
}

// Clouds gather, peak and clear, so that a player can see trouble coming and plan around it.
fn front(edit rng: Rng) -> List<Odds> {
  rain = rng.between(1, 3)
  var hours: List<Odds> = [Odds { chance: 5 * rng.between(4, 7), rain: 1 }]
  for _ in 0..rng.between(2, 4) { hours.push(Odds { chance: 5 * rng.between(8, 18), rain }) }
  hours.push(Odds { chance: 5 * rng.between(3, 6), rain })
  hours
}

pub fn Weather.odds(self, turn: Turn) -> Odds { @spells[turn].odds }

pub spec fn Weather.roll(self, turn: Turn) -> Int { @spells[turn].roll }

// What the odds promise for one roll of a die with a hundred faces.
pub spec fn outcome(odds: Odds, roll: Int) -> Int {
  if roll < odds.chance { odds.rain } else { 0 }
}

// The forecast's rain falls on just as many faces as its chance says.
pub proof fn the_odds_are_true(odds: Odds) {
  require odds.rain > 0

  claim range_list(0, 100).count(roll => outcome(odds, roll) == odds.rain) == odds.chance

  prove every faces in 0..=100 {
    range_list(0, faces).count(roll => outcome(odds, roll) == odds.rain) == min(faces, odds.chance)
  }
}

// The rain that really falls. Of the hundred rolls, exactly `chance` are wet.
pub fn Weather.rain(self, turn: Turn) -> Rain {
  claim result == outcome(@odds(turn), @roll(turn)) and 0 <= @roll(turn) < 100

  spell = @spells[turn]
  if spell.roll < spell.odds.chance { spell.odds.rain } else { 0 }
}
