import ../helpers/banquet_places { banquet_after, clean_plate, tips_at_the_eighth }

test "what the tower will hold goes down on the stripes, and stays on the green" {
  for i, x in clean_plate {
    round = banquet_after(clean_plate[..i])
    expect round.footing(x) == :firm and round.footing(x - 1) != :firm
    expect banquet_after(clean_plate[..i + 1]).will_hold() == 18
  }

  for i, x in tips_at_the_eighth {
    expect banquet_after(tips_at_the_eighth[..i]).footing(x) == if i == 1 { :shaky } else { :firm }
    expect banquet_after(tips_at_the_eighth[..i + 1]).will_hold() == if i == 0 { 18 } else { 7 }
  }

  expect banquet_after([-10]).will_hold() == 0 and banquet_after([-10]).footing(-22) == :firm
  expect banquet_after([-9, -18]).will_hold() == 16
  expect banquet_after([-9, -18]).footing(-28) == :off
}
