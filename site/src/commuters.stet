// Who is on the bench. A train's number is the seed for everything about its passengers.
import random { Rng }
import ./physics/skeleton { BackLength }
import ./rules/manners { HeadWeight, Temper }
import ./rules/sleep { Pace, Stage }

pub const most_seats = 7
pub type Seats = Int where 3 <= it <= most_seats

// A train starts with these coats. There are more for newcomers, since a whole bench may be
// leaving.
pub const first_coats = 8
const coats = [0, 1, 2, 3, 4, 5, 6, 7, 8, 9, 10, 11, 12, 13]

pub type Hairstyle = side_part | bob | bun | curls | bald | beanie | flat_cap | headphones | braids
pub type Outfit = suit | scarf | hoodie | cardigan | stripes
pub type Belonging = phone | newspaper | coffee | flowers | book | briefcase | cat

// The colors are positions in the drawing's palettes.
pub data Look {
  skin: Int where 0 <= it < 6,
  hair: Int where 0 <= it < 6,
  coat: Int where 0 <= it < 2 * most_seats,
  trousers: Int where 0 <= it < 4,
  hairstyle: Hairstyle,
  outfit: Outfit,
  belonging: Belonging,
  has_glasses: Bool,
}

pub data Commuter {
  name: Text,
  head_weight: HeadWeight,
  temper: Temper,
  // How quickly gentle rocking puts them to sleep.
  sleepiness: Pace,
  boards_as: Stage,
  back_length: BackLength,
  look: Look,
}

// A heavier head is a larger one.
pub fn Commuter.head_radius(self) -> F64 {
  claim 28.0 <= result <= 34.0

  17.0 + F64(@head_weight) / 350.0
}

const names: List<Text> = [
  "Alex", "Amari", "Bo", "Charlie", "Dara", "Eden", "Femi", "Gwyn", "Haru", "Indy", "Jules",
  "Kiran", "Lou", "Minh", "Noor", "Olly", "Pat", "Quinn", "Robin", "Sasha", "Toni", "Val", "Wren",
  "Yuki",
]

// With these, there are enough for every seat to change hands at every station.
const newcomers_names: List<Text> = [
  "Ash", "Blair", "Cleo", "Dev", "Ezra", "Fran", "Isa", "Jo", "Kai", "Mika", "Remy", "Sol",
]

pub fn on_train(number: Int, seats: Seats) -> List<Commuter> {
  claim never panics
  claim result.size == seats

  var rng = random.new(number)
  chosen_names = rng.sample(names, most_seats)
  looks = distinct_looks(edit rng)

  var stages: List<Stage> = [:dozing, :awake, :nodding, :drowsy, :awake, :nodding, :drowsy]
  rng.shuffle(edit stages)

  // Even a short bench gets the one who's dozing, so there's something to watch from the start.
  dozer = stages.find(:dozing) else panic("one of the stages is dozing")
  stages.swap(dozer, dozer % seats)

  List.filled_by(seats, seat => someone(edit rng, chosen_names[seat], stages[seat], looks[seat]))
}

// Someone who gets on along the way.
pub fn newcomer(edit rng: Rng, taken_names: [Text], taken_coats: [Int]) -> Commuter {
  claim result.boards_as == :awake
  claim not taken_names.has(result.name) and not taken_coats.has(result.look.coat)

  free_names = (names + newcomers_names).filter(name => not taken_names.has(name))
  name = rng.choice(free_names) else panic("there are names for five full benches")
  free_coats = coats.filter(coat => not taken_coats.has(coat))
  coat = rng.choice(free_coats) else panic("there are coats for two full benches")
  hairstyle = Hairstyle.all[rng.below(Hairstyle.all.size)]
  belonging = Belonging.all[rng.below(Belonging.all.size)]
  hair = rng.below(6)
  look = dressed(edit rng, hair, coat, hairstyle, belonging)
  someone(edit rng, name, :awake, look)
}

fn someone(edit rng: Rng, name: Str, boards_as: Stage, look: Look) -> Commuter {
  claim never panics

  Commuter {
    name,
    head_weight: 4200 + 100 * rng.below(17),
    temper: 1000 + 100 * rng.below(36),
    sleepiness: 8 + rng.below(5),
    boards_as,
    back_length: 114.0 + 20.0 * rng.float(),
    look,
  }
}

// No two people share a coat, a hairstyle or a belonging, so they're easy to tell apart.
fn distinct_looks(edit rng: Rng) -> List<Look> {
  chosen_coats = rng.sample(coats[..first_coats], most_seats)
  hairs = rng.sample([0, 0, 1, 1, 2, 3, 4, 5], most_seats)
  hairstyles = rng.sample(Hairstyle.all, most_seats)
  belongings = rng.sample(Belonging.all, most_seats)

  List.filled_by(most_seats, seat => {
    dressed(edit rng, hairs[seat], chosen_coats[seat], hairstyles[seat], belongings[seat])
  })
}

fn dressed(
  edit rng: Rng,
  hair: Int,
  coat: Int,
  hairstyle: Hairstyle,
  belonging: Belonging,
) -> Look {
  Look {
    skin: rng.below(6),
    hair,
    coat,
    trousers: rng.below(4),
    hairstyle,
    outfit: Outfit.all[rng.below(Outfit.all.size)],
    belonging,
    has_glasses: rng.chance(0.3),
  }
}
