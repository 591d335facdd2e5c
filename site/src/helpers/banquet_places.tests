// Some banquets that several files' tests play. Each place is measured from the top turtle.
import ../garden
import ../round { Round }

pub const clean_plate = [-9, -17, -22, -28, -43, -59, -70, -82, -106, -129, -145, -160, -191, -221]
pub const tips_at_the_eighth = [-9, -19, -25, -32, -48, -65, -76, -88]
pub const tips_at_the_first = [-10, -22]
pub const misses_after_one = [-9, -18, -28]
pub const runs_out = [-4, -11, -14, -18, -30, -44, -53, -62, -82, -103, -116, -128, -156, -183]

// The next lettuce is 2 cm beyond each of these towers, once it has eaten all that's in reach.
pub const stretches_to_a_clean_plate = [
  -9, -17, -22, -28, -43, -59, -70, -82, -106, -129, -145, -160, -176, -194,
]

pub const tips_at_a_stretch = [
  -9, -18, -23, -29, -44, -55, -61, -68, -87, -112, -126, -133, -155, -178,
]

// This one will hold 16 and ends 3 cm from the 16th, which would tip it with the neck out.
pub const dares_not_stretch = [
  -9, -18, -21, -27, -36, -49, -60, -63, -84, -100, -114, -130, -153, -178,
]

// The first thirteen drops of `runs_out` leave the 14th lettuce 1 cm away.
pub fn runs_out_at(last: Int) -> List<Int> { runs_out[..13] + [last] }

// The top two balance at 8, on the very back of the next flat. No walker goes as far as this.
pub const tips_backward = [12, 24, 4, -5, -22]

pub fn banquet_after(places: [Int]) -> Round {
  var round = Round(garden.banquet.level())
  for x in places { round.drop(x) }
  round
}
