import ./round { Round }

fn flawless_stars(lettuce: Lettuce) -> Int {
  var round = Round(lettuce.level())
  while round.outcome == :building {
    var x = -400
    while round.footing(x) != :firm { x += 1 }
    round.drop(x)
  }

  round.stars().count()
}

fn day(days_on: Int) -> Date {
  Date.parse("2027-01-01")?.plus_days(days_on) else panic("that isn't a date")
}

test "the first level is as worked out by hand" {
  level = lettuces[0].level()
  expect level.turtles.map(turtle => turtle.weight) == [4, 8, 14, 31, 68, 150, 330]
  expect level.turtles.map(turtle => turtle.half_flat) == [6, 12, 15, 17, 20, 22, 25]

  // Turtles at -12, -23, -33, -45 and -58 lean the tower 13201 / 275, and 80% of 48 is 38.
  expect level.distance == 38
}

test "pancakes, domes and snappers are as worked out by hand" {
  // Their sizes are 15, 18, 21 and 24, and they carry 4, 12, 26 and 62.
  turtles = line_up([:pancake, :box, :snapper, :dome])
  expect turtles.map(turtle => turtle.half_flat) == [6, 13, 15, 16, 15]
  expect turtles.map(turtle => turtle.weight) == [4, 8, 14, 36, 117]
}

test "each lettuce in the garden can be won with three stars, and hangs further than the last" {
  for i, lettuce in lettuces {
    expect flawless_stars(lettuce) == 3
    if i > 0 {
      expect lettuce.level().distance > lettuces[i - 1].level().distance
    }
  }
}

test "every day's salad for two years can be won with three stars" {
  for days_on in 0..730 { expect flawless_stars(daily(day(days_on))) == 3 }
}

test "a salad is the same all day, and different the next" {
  expect daily(day(7)).level() == daily(day(7)).level()
  expect daily(day(7)).level() != daily(day(8)).level()
}

test "for ten years, no salad has the id of another, or is served twice" {
  var ids = Set.of(lettuces.map(lettuce => lettuce.id))
  var recipes = Set<(List<Breed>, Int, Int)>()
  for days_on in 0..3653 {
    salad = daily(day(days_on))
    recipe = (salad.breeds, Int(salad.weight), salad.hue)
    expect not ids.has(salad.id) and not recipes.has(recipe)
    ids.add(salad.id)
    recipes.add(recipe)
  }

  // Chance alone gives some twenty of them the same turtles and weight as another.
  expect Set.of(recipes.keys().map(recipe => (copy recipe.0, recipe.1))).size > 3600
}

test "a date's salad doesn't change from one version of the game to the next" {
  salad = daily(day(7))
  expect salad.id == "daily-2027-01-08" and salad.weight == 2
  expect salad.breeds
    == [:box, :pancake, :box, :snapper, :dome, :snapper, :snapper, :dome, :snapper]
}

// Seven to nine turtles follow the first walker.
type SaladBreeds = List<Breed> where 7 <= it.size <= 9

test "any salad that the dice could make can be won with three stars" (breeds: SaladBreeds) {
  salad = Lettuce { ..daily(day(0)), breeds: [Breed.box] + breeds, weight: each(1, 2, 3) }
  expect flawless_stars(salad) == 3
}

test "the garden goes in order, under the ids that players' stars are saved by" {
  var ids = List<Text>(), lettuce = lettuces.first()
  while lettuce is some(current) {
    ids.push(current.id)
    lettuce = current.next()
  }

  expect ids == ["little-gem", "butterhead", "romaine", "lollo-rosso", "frisee", "iceberg"]
  expect daily(day(0)).next() is none
}
