// What to do with a song, given one week's answers.
import ./answers { Tally }

pub type Advice = play_heavily | more_time | rest | drop

// What the panel thinks of a song, which is the reason for the advice.
pub table Verdict | advice: Advice {
  unanswered      | :more_time
  unfamiliar      | :more_time
  disliked        | :drop
  worn_out        | :rest
  loved           | :play_heavily
  divided         | :more_time
}

// These are shares of the listeners who know the song.
pub const worn_out_percent = 30
pub const loved_percent = 60

// With fewer answers than this, the page warns that the advice is thinly based, and the week
// doesn't count toward a proposal.
pub const enough_answers = 10

pub fn verdict(tally: Tally) -> Verdict {
  // The three reasons for more time are each given exactly when they're true.
  spec knowing = tally.like + tally.tired + tally.dislike
  claim (result == :unanswered) == (knowing + tally.unknown == 0)
  claim (result == :unfamiliar) == (knowing < tally.unknown)
  claim (result == :divided)
    == (knowing >= tally.unknown
      and tally.dislike <= max(tally.like, tally.tired)
      and 10 * tally.tired < 3 * knowing
      and 5 * tally.like < 3 * knowing)

  known = i128(tally.known())
  if tally.answered() == 0 { return :unanswered }
  if known * 2 < tally.answered() { return :unfamiliar }
  if tally.dislike > tally.like and tally.dislike > tally.tired { return :disliked }
  if i128(tally.tired) * 100 >= known * worn_out_percent { return :worn_out }
  if i128(tally.like) * 100 >= known * loved_percent { return :loved }
  :divided
}

pub fn advise(tally: Tally) -> Advice {
  spec known = tally.like + tally.tired + tally.dislike

  // A song known to fewer than half of those answering is always given more time.
  claim if 2 * known < known + tally.unknown or known == 0 { result == :more_time }

  // A song is dropped exactly when it's known well enough, and dislike is the commonest opinion.
  claim (result == :drop)
    == (known >= tally.unknown and tally.dislike > max(tally.like, tally.tired))

  // Short of that, it's rested once 30% are tired of it, or else played heavily if 60% like it.
  spec is_judged = known > 0 and known >= tally.unknown and result != :drop
  claim (result == :rest) == (is_judged and 10 * tally.tired >= 3 * known)
  claim (result == :play_heavily) == (is_judged and result != :rest and 5 * tally.like >= 3 * known)

  verdict(tally).advice
}

// Each other reason goes with its own advice, so the claims above say just when it's given.
pub proof fn the_reason_fits_the_advice(tally: Tally) {
  claim (verdict(tally) == :disliked) == (advise(tally) == :drop)
  claim (verdict(tally) == :worn_out) == (advise(tally) == :rest)
  claim (verdict(tally) == :loved) == (advise(tally) == :play_heavily)
}

// ## Harm that the advice never does

// However many more people don't know a song, the advice stays as it was or becomes "more time".
pub proof fn not_knowing_is_not_disliking(before: Tally, after: Tally) {
  require (after.like, after.tired, after.dislike) == (before.like, before.tired, before.dislike)
  require after.unknown >= before.unknown
  claim advise(after) == advise(before) or advise(after) == :more_time
}

// A song isn't dropped if half of those who know it like it, or if half are only tired of it. Nor
// is it played heavily unless most of them want to hear it.
pub proof fn follows_the_majority(tally: Tally) {
  claim if tally.like >= tally.tired + tally.dislike { advise(tally) != :drop }
  claim if tally.tired >= tally.like + tally.dislike { advise(tally) != :drop }
  claim if advise(tally) == :play_heavily { tally.like > tally.tired + tally.dislike }
}

// One more fan never gets a loved song taken off heavy play.
pub proof fn a_fan_does_no_harm(before: Tally, after: Tally) {
  require (after.unknown, after.tired, after.dislike)
    == (before.unknown, before.tired, before.dislike)
  require after.like >= before.like
  claim if advise(before) == :play_heavily { advise(after) == :play_heavily }
}

// The percentages beside a song never contradict the reason for its advice.
pub proof fn the_figures_agree_with_the_reason(tally: Tally) {
  claim if tally.percent_known() is some(known) { (known < 50) == (verdict(tally) == :unfamiliar) }
  claim if tally.percent_of_known(:tired) is some(tired) {
    (if verdict(tally) == :worn_out { tired >= worn_out_percent })
      and (if verdict(tally) is :loved | :divided { tired < worn_out_percent })
  }

  claim if tally.percent_of_known(:like) is some(like) {
    (if verdict(tally) == :loved { like >= loved_percent })
      and (if verdict(tally) == :divided { like < loved_percent })
  }
}
