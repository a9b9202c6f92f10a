// Who is on the bench. A train's number is the seed for everything about its passengers.
import random { Rng }
import ./physics/skeleton { BackLength }
import ./rules/manners { HeadWeight, Temper }
import ./rules/sleep { Pace, Stage }

pub const most_seats = 7
pub type Seats = Int where 3 <= it <= most_seats

pub type Hairstyle = side_part | bob | bun | curls | bald | beanie | flat_cap | headphones | braids
pub type Outfit = suit | scarf | hoodie | cardigan | stripes
pub type Belonging = phone | newspaper | coffee | flowers | book | briefcase | cat

// The colors are positions in the drawing's palettes.
pub data Look {
  skin: Int where 0 <= it < 6,
  hair: Int where 0 <= it < 6,
  coat: Int where 0 <= it < 8,
  trousers: Int where 0 <= it < 4,
  hairstyle: Hairstyle,
  outfit: Outfit,
  belonging: Belonging,
  has_glasses: Bool,
}

pub data Commuter {
  name: Text,
  head_weight: HeadWeight,
  temper: Temper,
  // How quickly gentle rocking puts them to sleep.
  sleepiness: Pace,
  boards_as: Stage,
  back_length: BackLength,
  look: Look,
}

// A heavier head is a larger one.
pub fn Commuter.head_radius(self) -> F64 {
  claim 28.0 <= result <= 34.0

  17.0 + F64(@head_weight) / 350.0
}

const names: List<Text> = [
  "Alex", "Amari", "Bo", "Charlie", "Dara", "Eden", "Femi", "Gwyn", "Haru", "Indy", "Jules",
  "Kiran", "Lou", "Minh", "Noor", "Olly", "Pat", "Quinn", "Robin", "Sasha", "Toni", "Val", "Wren",
  "Yuki",
]

pub fn on_train(number: Int, seats: Seats) -> List<Commuter> {
  claim never panics
  claim result.size == seats

  var rng = random.new(number)
  chosen_names = rng.sample(names, most_seats)
  looks = distinct_looks(edit rng)

  var stages: List<Stage> = [:dozing, :awake, :nodding, :drowsy, :awake, :nodding, :drowsy]
  rng.shuffle(edit stages)

  // Even a short bench gets the one who's dozing, so there's something to watch from the start.
  dozer = stages.find(:dozing) else panic("one of the stages is dozing")
  stages.swap(dozer, dozer % seats)

  List.filled_by(seats, seat => Commuter {
    name: chosen_names[seat],
    head_weight: 4200 + 100 * rng.below(17),
    temper: 1000 + 100 * rng.below(36),
    sleepiness: 8 + rng.below(5),
    boards_as: stages[seat],
    back_length: 114.0 + 20.0 * rng.float(),
    look: looks[seat],
  })
}

// No two people share a coat, a hairstyle or a belonging, so they're easy to tell apart.
fn distinct_looks(edit rng: Rng) -> List<Look> {
  coats = rng.sample([0, 1, 2, 3, 4, 5, 6, 7], most_seats)
  hairs = rng.sample([0, 0, 1, 1, 2, 3, 4, 5], most_seats)
  hairstyles = rng.sample(Hairstyle.all, most_seats)
  belongings = rng.sample(Belonging.all, most_seats)

  List.filled_by(most_seats, seat => Look {
    skin: rng.below(6),
    hair: hairs[seat],
    coat: coats[seat],
    trousers: rng.below(4),
    hairstyle: hairstyles[seat],
    outfit: Outfit.all[rng.below(Outfit.all.size)],
    belonging: belongings[seat],
    has_glasses: rng.chance(0.3),
  })
}
