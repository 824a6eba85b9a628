fn week(given: [(Str, Answer)]) -> Map<Text, Answer> {
  Map.of(given, ((listener, answer)) => (Text(listener), answer))
}

test "a fan who leaves and a tired newcomer aren't a fan who has grown tired" {
  shifts =
    Shifts.between(week([("ann", :like), ("bo", :like)]), week([("cy", :tired), ("bo", :like)]))
  expect shifts.from_like == Tally { like: 1 }
  expect shifts.listeners() == 1 and not shifts.is_fading()
}

test "a song fades when one in five of its returning fans is tired of it" {
  nobody = Tally {}
  unchanged = Shifts {
    from_unknown: nobody,
    from_like: nobody,
    from_tired: nobody,
    from_dislike: nobody,
  }

  expect not unchanged.is_fading()
  expect Shifts { ..unchanged, from_like: Tally { like: 4, tired: 1 } }.is_fading()
  expect not Shifts { ..unchanged, from_like: Tally { like: 4, tired: 1, dislike: 1 } }.is_fading()
  expect not Shifts { ..unchanged, from_tired: Tally { tired: 9 } }.is_fading()
}
