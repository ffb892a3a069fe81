import ./samples { dialect_with, message_of, new_dialect, old_dialect }

fn forward() -> Route { Route(old_dialect(), new_dialect()) }

test "fields are paired by name, and those with no counterpart are left behind" {
  request = message_of(200, [(4, "000000012500"), (60, "RABAT"), (102, "0012")])
  expect forward().translate(request) == Translation {
    message: message_of(200, [(4, "0000000000012500"), (103, "0012")]),
    left_behind: [60],
  }
}

test "two fields can swap their numbers" {
  route = Route(
    dialect_with("2,a,text,1,,,,\n3,b,text,1,,,,"),
    dialect_with("2,b,text,1,,,,\n3,a,text,1,,,,"),
  )
  expect route.translate(message_of(100, [(2, "a"), (3, "b")])).message
    == message_of(100, [(2, "b"), (3, "a")])
}

test "one value that doesn't fit stops the whole message" {
  request = message_of(200, [(4, "000000012500"), (43, "M".repeat(26).pad_end(40))])
  expect forward().translate(request) fails Obstacle.misfit(
    Field { number: 43, .. },
    Field { length: 25, .. },
    :too_long(26),
  )
}

test "an amount is never left behind" {
  expect forward().translate(message_of(200, [(28, "00000300")])) fails Obstacle.stranded_amount(
    Field { number: 28, .. }
  )
}
