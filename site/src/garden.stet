// The lettuces that can be played for, and how each one's level is worked out.
import random
import time { Date }
import ./balance { load_of }
import ./level { Level, all_grow, lettuce_load }
import ./tower { Tower }
import ./turtle { Breed, Placed, Turtle }

const tiny_turtle = Turtle { size: 10, half_flat: 6, weight: 4 }
const first_walker_size = 15
const growth = 3
const salad_pace = 1.0

// `greed` is the lettuce's distance, as a percentage of how far a flawless player would lean the
// tower with one turtle to spare. So every lettuce can be won with all three stars.
pub type Meal = single(greed: Int) | banquet(spacing: Int)

pub data Lettuce {
  key id: Text,
  name: Text,
  date: Date? = none,  // Only a daily salad has one.
  note: Text,
  breeds: List<Breed>,  // Those of the turtles that walk.
  weight: Size,
  meal: Meal,
  pace: F64,
  hue: Int,
}

pub const lettuces: List<Lettuce> = [
  Lettuce {
    id: "little-gem",
    name: "Little Gem",
    note: "This lettuce weighs nothing, so be as greedy as you dare.",
    breeds: [:box, :box, :box, :box, :box, :box],
    weight: 0,
    meal: :single(greed: 80),
    pace: 0.8,
    hue: 105,
  },
  Lettuce {
    id: "butterhead",
    name: "Butterhead",
    note: "This lettuce is heavy enough to tip a greedy tower.",
    breeds: [:box, :box, :box, :box, :box, :box, :box],
    weight: 1,
    meal: :single(greed: 84),
    pace: 0.85,
    hue: 80,
  },
  Lettuce {
    id: "romaine",
    name: "Romaine",
    note: "Pancake turtles are wide, light and quick.",
    breeds: [:box, :pancake, :box, :pancake, :pancake, :box, :pancake, :box],
    weight: 1,
    meal: :single(greed: 87),
    pace: 0.9,
    hue: 130,
  },
  Lettuce {
    id: "lollo-rosso",
    name: "Lollo Rosso",
    note: "Domes are narrow, but their weight counts.",
    breeds: [:pancake, :box, :dome, :box, :dome, :pancake, :dome, :box, :dome],
    weight: 2,
    meal: :single(greed: 89),
    pace: 1.0,
    hue: 345,
  },
  Lettuce {
    id: "frisee",
    name: "Frisée",
    note: "Snappers go in fits and starts.",
    breeds: [:box, :snapper, :box, :snapper, :pancake, :snapper, :dome, :snapper, :box, :snapper],
    weight: 2,
    meal: :single(greed: 90),
    pace: 1.0,
    hue: 62,
  },
  Lettuce {
    id: "iceberg",
    name: "Iceberg",
    note: "This lettuce is as heavy as the turtle who wants it.",
    breeds: [
      :pancake, :box, :snapper, :dome, :pancake, :snapper, :box, :dome, :pancake, :snapper, :dome,
    ],
    weight: 4,
    meal: :single(greed: 92),
    pace: 1.1,
    hue: 160,
  },
]

pub const banquet = Lettuce {
  id: "banquet",
  name: "Banquet",
  note: "A greedy drop may bring the tower down ten lettuces later.",
  breeds: List.filled_by(14, i => [Breed.box, :pancake, :snapper, :dome][i % 4]),
  weight: 1,
  meal: :banquet(spacing: 10),
  pace: salad_pace,
  hue: 95,
}

// The lettuce that follows this one in the garden.
pub fn Lettuce.next(self) -> Lettuce? {
  lettuces.get((try lettuces.find_where(other => other.id == @id)) + 1)
}

// Everyone gets the same lettuce on the same date.
pub fn daily(date: Date) -> Lettuce {
  // Stars are saved by id, so each day's are its own.
  claim result.id == "daily-{date}" and result.date == date

  var rng = random.new(date.year * 10_000 + date.month * 100 + date.day)
  var breeds: List<Breed> = [:box]
  for _ in 0..rng.between(7, 9) { breeds.push(Breed.all[rng.below(Breed.all.size)]) }

  Lettuce {
    id: "daily-{date}",
    name: "Daily salad",
    date,
    note: "Everyone gets this same line of turtles today.",
    breeds,
    weight: rng.between(1, 3),
    meal: :single(greed: 89),
    pace: salad_pace,
    hue: rng.between(60, 160),
  }
}

// No salad's stars are ever taken for those of a lettuce in the garden.
pub proof fn salads_are_not_in_the_garden(date: Date) {
  claim every lettuce in lettuces { lettuce.id != daily(date).id }
}

pub fn Lettuce.level(self) -> Level {
  claim result.turtles.map(turtle => turtle.breed) == [tiny_turtle.breed] + @breeds
  claim result.lettuce_weight == @weight and result.is_banquet == (@meal is :banquet(_))

  turtles = line_up(@breeds)
  distance = match @meal {
    :single(greed) => flawless_lean(turtles[..turtles.size - 1], @weight) * greed / 100
    :banquet(spacing) => spacing
  }

  Level { turtles, distance, lettuce_weight: @weight, is_banquet: @meal is :banquet(_) }
}

// A breed's flat, as a percentage of its shell, and its weight, as one of the tower that it gets.
table build(breed: Breed) -> (Int, Int) {
  :box     => (84, 120)
  :pancake => (92, 90)
  :dome    => (64, 190)
  :snapper => (80, 140)
}

fn line_up(breeds: [Breed]) -> List<Turtle> {
  claim all_grow(result)
  claim result.map(turtle => turtle.breed) == [tiny_turtle.breed] + breeds

  var turtles: List<Turtle> = [tiny_turtle]
  for i, breed in breeds {
    (flat_percent, weight_percent) = build(breed)
    size = first_walker_size + i * growth
    carried = turtles.sum(turtle => turtle.weight)
    weight = max(carried * weight_percent / 100, turtles[i].weight + tiny_turtle.weight)
    half_flat = size * flat_percent / 100

    // Turtle's `where` would only find a bad flat once somebody had chosen that lettuce.
    prove 1 <= half_flat <= size
    turtles.push(Turtle { breed, size, half_flat, weight })
  }

  turtles
}

// How far a tower leans when each turtle is set as far inland as will still bear the lettuce.
fn flawless_lean(turtles: [Turtle], lettuce_weight: Size) -> Int {
  lettuce = lettuce_load(turtles[0], lettuce_weight)
  var tower = Tower(turtles[0])
  for turtle in turtles[1..] {
    laden = load_of(tower.stack, lettuce)
    var under = Placed { turtle, x: -tower.lean() - turtle.half_flat - 1 }
    while not (tower.would_stand_on(under) and laden.rests_on(under)) { under.x += 1 }
    _ = tower.set_on(under)
  }

  tower.lean()
}
