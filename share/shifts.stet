// How the same listeners' answers for one song changed between two weeks. Two weeks' totals can't
// show that, since they also move whenever someone joins the panel or skips a week.
import ./answers { Answer, Tally }

// One week's answers for a song, by listener.
pub type Answers = Map<Text, Answer>

// For each earlier answer, what the listeners who gave it say now.
pub data Shifts { from_unknown: Tally, from_like: Tally, from_tired: Tally, from_dislike: Tally }

// The shifts since `week`, which is the last one in which anyone answered for the song.
pub data Comparison { week: Int, shifts: Shifts }

pub fn Shifts.between(earlier: Answers, later: Answers) -> Shifts {
  Shifts {
    from_unknown: follow(:unknown, earlier, later),
    from_like: follow(:like, earlier, later),
    from_tired: follow(:tired, earlier, later),
    from_dislike: follow(:dislike, earlier, later),
  }
}

// What the listeners whose earlier answer was `first` say now.
fn follow(first: Answer, earlier: Answers, later: Answers) -> Tally {
  listeners = later.keys().filter(listener => earlier.get(listener) == first)
  Tally.of(listeners.map(listener => later[listener]))
}

// Each count is of just the listeners who gave the first answer and then the second.
pub proof fn follows_the_same_listeners(
  earlier: Answers,
  later: Answers,
  first: Answer,
  second: Answer,
) {
  claim Shifts.between(earlier, later).from(first).count(second)
    == later.keys().count(id => earlier.get(id) == first and later[id] == second)

  prove Shifts.between(earlier, later).from(first) == follow(first, earlier, later)
  proof follow_counts(earlier, later, first, second)
}

proof fn follow_counts(earlier: Answers, later: Answers, first: Answer, second: Answer) {
  claim follow(first, earlier, later).count(second)
    == later.keys().count(id => earlier.get(id) == first and later[id] == second)
}

// The fading mark and the page read the fields, while the shifts are proved by way of `from`.
pub proof fn from_gives_the_fields(shifts: Shifts) {
  claim shifts.from(:unknown) == shifts.from_unknown and shifts.from(:like) == shifts.from_like
  claim shifts.from(:tired) == shifts.from_tired and shifts.from(:dislike) == shifts.from_dislike
}

pub fn Shifts.from(self, earlier: Answer) -> Tally {
  match earlier {
    :unknown => @from_unknown
    :like => @from_like
    :tired => @from_tired
    :dislike => @from_dislike
  }
}

// How many listeners answered in both weeks.
pub fn Shifts.listeners(self) -> Int { Answer.all.sum(answer => @from(answer).answered()) }

// What the listeners who liked a song last time, and answered again, say now. There are none if it
// has no earlier week to be compared with.
pub fn returning_fans(comparison: Comparison?) -> Tally {
  comparison?.shifts.from_like else Tally {}
}

// A song is fading when at least one in five of its returning fans has grown tired of it. That can
// show a week or two before the advice turns to resting it.
pub fn Shifts.is_fading(self) -> Bool {
  spec other_fans = @from_like.like + @from_like.dislike + @from_like.unknown
  claim result == (@from_like.tired > 0 and other_fans <= 4 * @from_like.tired)

  @from_like.tired > 0 and @from_like.tired * 5 >= @from_like.answered()
}

// Newcomers and leavers can't make a song seem to fade. Someone has to have liked it and then
// tired.
pub proof fn only_a_tired_fan_makes_it_fade(earlier: Answers, later: Answers) {
  claim if Shifts.between(earlier, later).is_fading() {
    any listener, answer in later { answer == :tired and earlier.get(listener) == :like }
  }

  follows_the_same_listeners(earlier, later, :like, :tired)
}
