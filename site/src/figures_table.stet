// A table of tallies, whose rows are one week's songs or one song's weeks.
import fields
import messages
import extra/data_table
import ../../share/advice { Advice }
import ../../share/answers { Answer, Tally }
import ../../share/shifts { Comparison }
import ./advice_labels { AdviceChip }
import ./answer_labels { answer_label }
import ./tally_views { TallyBar, percent_text }

table Say                   | text: Literal? {
  panel                     | `The panel`
  answers                   | `Answers`
  known                     | `Know it`
  tiring                    | `Fans now tired`
  advice                    | `Advice`
  part(count: Int, of: Int) | `{count} of {of}`
  about
    | `“Know it” is a share of those who answered, and the tick on a bar marks half of them. The three opinions are shares of those who know the song, in italics if too few do. “Fans now tired” follows the listeners who liked it last time and answered again.`
}

Say is translated

// The percentages are fields so that the table can sort by them.
pub data Figures {
  tally: Tally,
  returning_fans: Tally,
  answered: Int,
  known: Int?,
  like: Int?,
  tired: Int?,
  dislike: Int?,
  tiring: Int?,
  advice: Advice,
}

pub Figures is fields.Fields

pub fn Figures.new(tally: Tally, comparison: Comparison?) -> Figures {
  returning_fans = shifts.returning_fans(comparison)
  Figures {
    tally,
    returning_fans,
    answered: tally.answered(),
    known: tally.percent_known(),
    like: tally.percent_of_known(:like),
    tired: tally.percent_of_known(:tired),
    dislike: tally.percent_of_known(:dislike),
    tiring: answers.percent(returning_fans.tired, returning_fans.answered()),
    advice: advice.advise(tally),
  }
}

// These are for a row that has its Figures in a field called `figures`.
pub fn figure_columns() -> List<data_table.Column> {
  [
    data_table.column("bar", say(:panel), has_data: false),
    data_table.column("figures.answered", say(:answers)),
    data_table.column("figures.known", say(:known)),
    data_table.column("figures.like", answer_label(:like)),
    data_table.column("figures.tired", answer_label(:tired)),
    data_table.column("figures.dislike", answer_label(:dislike)),
    data_table.column("figures.tiring", say(:tiring)),
    data_table.column("figures.advice", say(:advice)),
  ]
}

pub view FigureCell(figures: Figures, field: Str) {
  live fans = figures.returning_fans

  match field {
    "bar" => <TallyBar tally={figures.tally}/>
    "figures.answered" => "{figures.answered}"
    "figures.known" => "{percent_text(figures.known)}"
    "figures.like" => <Opinion percent={figures.like} tally={figures.tally}/>
    "figures.tired" => <Opinion percent={figures.tired} tally={figures.tally}/>
    "figures.dislike" => <Opinion percent={figures.dislike} tally={figures.tally}/>
    "figures.tiring" if @fans.answered() == 0 => "–"
    "figures.tiring" => "{say(:part(@fans.tired, @fans.answered()))}"
    else => <AdviceChip advice={figures.advice}/>
  }
}

// A few early opinions of a song that most don't know aren't to be acted on.
view Opinion(percent: Int?, tally: Tally) {
  <span class.unsure={advice.verdict(tally) is :unfamiliar}>{percent_text(percent)}</span>
}

pub view FiguresNote() { <p><small class="muted">{say(:about)}</small></p> }
