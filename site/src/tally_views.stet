// A tally's figures, as text and as bars.
import locale
import messages
import ../../share/advice { enough_answers }
import ../../share/answers { Answer, Tally }
import ./answer_labels { answer_label }

table Say                         | text: Literal? {
  unanswered                      | `Nobody answered.`
  unfamiliar(known: Int, of: Int) | `Known to only {known} of the {of} who answered.`
  disliked(count: Int, of: Int)   | `Disliked by {count} of the {of} who know it.`
  worn_out(count: Int, of: Int)   | `Worn out for {count} of the {of} who know it.`
  loved(count: Int, of: Int)      | `Liked by {count} of the {of} who know it.`
  divided(count: Int, of: Int)    | `No clear view: liked by {count} of the {of} who know it.`
  few_answers                     | `Few answers`
  few_answers_tip(enough: Int)    | `Fewer than {enough} people answered, so one or two could change the advice.`
  part(answer: Text, count: Int)  | `{answer}: {count}`
}

Say is translated

pub const opinions: List<Answer> = [:like, :tired, :dislike]

pub fn percent_text(percent: Int?) -> Text {
  percent.map(whole => locale.percent(F64(whole) / 100.0)) else "–"
}

// Why the song gets the advice that it does.
pub fn reason(tally: Tally) -> Text {
  known = tally.known()
  match advice.verdict(tally) {
    :unanswered => say(:unanswered)
    :unfamiliar => say(:unfamiliar(known, tally.answered()))
    :disliked => say(:disliked(tally.dislike, known))
    :worn_out => say(:worn_out(tally.tired, known))
    :loved => say(:loved(tally.like, known))
    :divided => say(:divided(tally.like, known))
  }
}

pub view FewAnswersMark(tally: Tally) {
  if 0 < tally.answered() < enough_answers {
    <span
      class="chip outlined tone-unknown"
      tabindex="0"
      data-tip={say(:few_answers_tip(enough_answers))}
    >
      {say(:few_answers)}
    </span>
  }
}

// Everyone who answered. A tick marks half, so a song is known well enough to be judged when its
// colored parts reach that.
pub view TallyBar(tally: Tally, has_tick: Bool = true) {
  live parts = (opinions + [Answer.unknown]).filter(answer => tally.count(answer) > 0)
  live summary =
    @parts.map(answer => say(:part(answer_label(answer), tally.count(answer)))).join(", ")

  if not @parts.is_empty() {
    <span class="bar" class.ticked={has_tick} role="img" aria-label={@summary} data-tip={@summary}>
      for answer in @parts key answer {
        <span class="tone-{answer.name}" style.flex-grow="{tally.count(answer)}"></span>
      }
    </span>
  }
}

pub view Legend() {
  <ul class="legend">
    for answer in opinions + [Answer.unknown] key answer {
      <li class="tone-{answer.name}">{answer_label(answer)}</li>
    }
  </ul>
}
