// What a listener can say about a song, and how that's added up.

// An opinion is only possible for a song that's known, so nobody can both not know and dislike one.
pub type Answer = unknown | like | tired | dislike

// How many listeners gave each answer.
pub data Tally { unknown: Size = 0, like: Size = 0, tired: Size = 0, dislike: Size = 0 }

pub fn Tally.of(answers: [Answer]) -> Tally {
  claim every kind: Answer {
    result.count(kind) == answers.count(answer => answer == kind)
  }

  var tally = Tally {}
  for answer in answers {
    match answer {
      :unknown => tally.unknown += 1
      :like => tally.like += 1
      :tired => tally.tired += 1
      :dislike => tally.dislike += 1
    }
  }

  tally
}

// The advice reads the fields, while `Tally.of` is proved by way of `count`, so they have to agree.
pub proof fn counts_are_the_fields(tally: Tally) {
  claim tally.count(:unknown) == tally.unknown and tally.count(:like) == tally.like
  claim tally.count(:tired) == tally.tired and tally.count(:dislike) == tally.dislike
}

pub fn Tally.count(self, answer: Answer) -> Size {
  match answer {
    :unknown => @unknown
    :like => @like
    :tired => @tired
    :dislike => @dislike
  }
}

pub fn Tally.known(self) -> Int {
  claim result == @like + @tired + @dislike

  Int(@like) + @tired + @dislike
}

pub fn Tally.answered(self) -> Int {
  claim result == @unknown + @like + @tired + @dislike

  @known() + @unknown
}

// The share of those answering who know the song, or none if nobody answered.
pub fn Tally.percent_known(self) -> Int? {
  claim is_percent(result, @like + @tired + @dislike, @unknown + @like + @tired + @dislike)

  percent(@known(), @answered())
}

// The share who hold this opinion among those who know the song, or none if nobody knows it.
pub fn Tally.percent_of_known(self, opinion: Answer) -> Int? {
  claim is_percent(result, @count(opinion), @like + @tired + @dislike)

  percent(@count(opinion), @known())
}

// This rounds down, so that a figure never seems to reach a threshold that it has just missed.
pub fn percent(part: Int, whole: Int) -> Int? {
  claim if part >= 0 and whole >= 0 { is_percent(result, part, whole) }

  if whole == 0 { none } else { part * 100 / whole }
}

// The figure is the largest whole percentage that the share reaches. A share of nobody has none.
pub spec fn is_percent(figure: Int?, part: Int, whole: Int) -> Bool {
  shown = figure else return whole == 0
  shown * whole <= 100 * part < (shown + 1) * whole
}
