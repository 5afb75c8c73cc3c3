// Making up a town with the hiccups. Each person has a usual count, and fresh luck on each day.
// Both days are drawn in the same way, and before anyone has thought of a cure.
import random
import ./crowd { Amount, Crowd, Person, Score }

const typical_count = 15.0
const spread = 4.5

const first_names = """
  Ada Basil Clem Dot Ezra Flo Gus Hattie Idris June Kofi Lulu Mei Ned Opal Priya Quincy Rosa Silas
  Tilly Umar Vera Wilf Yuki Zeke Amos Bea Cyrus Dev Etta Femi Greta Hugo Ines Jonah Kit Lars Mabel
  Nia Otis Pearl Ravi Sadie Theo Una Vic Wren Xavi Yara Zora
  """

const last_names = """
  Burble Crumpet Dimple Fizzwick Gulp Hobnob Jiggle Kettle Muddle Noodle Oddsock Pickle Quibble
  Rumble Snicket Toggle Upshot Wobble Yodel Ziggle Bramble
  """

pub type Headcount = Int where crowd.min_people <= it <= crowd.max_people
pub type Percent = Int where 0 <= it <= 100

pub const default_luck: Percent = 60

// `luck` is the share of the variance in a day's counts that's down to chance. A seed gives the
// same people the same draws whatever that is, so changing it moves them only a little at a time.
pub data Recipe { seed: Int, size: Headcount = 50, luck: Percent = default_luck }

pub fn invent(recipe: Recipe) -> Crowd {
  (usual_spread, luck_spread) = spreads(recipe.luck)
  var rng = random.new(recipe.seed)
  people = List.filled_by(recipe.size, id => {
    usual = (typical_count + usual_spread * rng.normal()).round()
    earlier = hiccups(usual + luck_spread * rng.normal())
    later = hiccups(usual + luck_spread * rng.normal())
    Person { name: name_for(id), earlier, later, usual: hiccups(usual) }
  })

  Crowd { people, earlier_name: "Monday", later_name: "Tuesday", unit: "hiccups", worst: :high }
}

// One more day for an invented crowd, drawn just as Monday and Tuesday were.
pub fn another_day(town: Crowd, luck: Percent, edit rng: random.Rng) -> List<Score> {
  (_, luck_spread) = spreads(luck)
  town.people.map(person => {
    usual = person.usual else panic("the town was invented")
    hiccups(F64(usual.to_int(:down)) + luck_spread * rng.normal())
  })
}

// How widely people's usual counts vary, and how widely their luck does.
fn spreads(luck: Percent) -> (F64, F64) {
  luck_share = F64(luck) / 100.0
  (spread * (1.0 - luck_share).sqrt(), spread * luck_share.sqrt())
}

// Nobody hiccups half a time, or fewer than none.
fn hiccups(level: F64) -> Score {
  one: Amount = 1
  one * level.round().to_int_clamped(0, 999)
}

// The two lists' sizes have no common factor, so no name comes twice in the largest crowd.
fn name_for(id: Size) -> Text {
  (firsts, lasts) = (first_names.words().list(), last_names.words().list())
  "{firsts[id % firsts.size]} {lasts[id % lasts.size]}"
}
