test "a song known to exactly half is judged, and one known to fewer is given time" {
  expect verdict(Tally { unknown: 5, dislike: 5 }) == :disliked
  expect verdict(Tally { unknown: 6, dislike: 5 }) == :unfamiliar
  expect verdict(Tally { unknown: 6, like: 5 }) == :unfamiliar
  expect verdict(Tally { unknown: 1 }) == :unfamiliar
  expect verdict(Tally {}) == :unanswered
}

test "the thresholds are shares of those who know the song" {
  unknown: Size = each(0, 100)
  expect verdict(Tally { unknown, like: 70, tired: 30 }) == :worn_out
  expect verdict(Tally { unknown, like: 71, tired: 29 }) == :loved
  expect verdict(Tally { unknown, like: 60, dislike: 40 }) == :loved
  expect verdict(Tally { unknown, like: 59, dislike: 41 }) == :divided
}

test "a tie never gets a song dropped" {
  expect advise(Tally { like: 4, dislike: 4 }) == :more_time
  expect advise(Tally { tired: 4, dislike: 4 }) == :rest
  expect advise(Tally { like: 3, tired: 3, dislike: 3 }) == :rest
  expect advise(Tally { like: 3, tired: 3, dislike: 4 }) == :drop
}

test "opinions are shares of those who know the song, rounded down" {
  tally = Tally.of([:unknown, :dislike, :unknown, :like, :like, :unknown, :unknown])
  expect tally.percent_known() == 42
  expect tally.percent_of_known(:like) == 66 and tally.percent_of_known(:dislike) == 33
  expect Tally.of([:unknown]).percent_of_known(:dislike) is none
}
