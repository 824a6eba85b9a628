// A listener's own answers, song by song.
import fields
import locale
import messages
import extra/data_table { DataTable, FilterOption }
import ../../share/answers { Answer }
import ../../src/own_history { PastAnswer, SongTrail }
import ../../src/state { SongName }
import ./answer_labels { AnswerChip, AnswerIcon, answer_label }
import ./layout { Shell }
import ./song_label { SongLabel, asked_as }

table Say                       | text: Literal? {
  my_answers                    | `My answers`
  about                         | `How you've felt about each song. Only you can see this page.`
  nothing_yet                   | `Your answers will gather here, week by week.`
  songs                         | `Songs answered`
  discovered                    | `New to you, and then liked`
  worn_out                      | `Liked, and then worn out`
  song                          | `Song`
  trail                         | `Week by week`
  latest                        | `Latest answer`
  week                          | `Week`
  step(week: Int, answer: Text) | `Week {week}: {answer}`
  in_weeks(count: Int, weeks: Text, note: Text) | `{count, plural, one {Week} other {Weeks}} {weeks}: {note}`
}

Say is translated

const most_steps_shown = 10

data Row { id: Text, name: SongName, answers: List<PastAnswer>, latest: PastAnswer }

Row is fields.Fields

fn Row.new(trail: SongTrail) -> Row {
  latest = trail.answers.last() else panic("a trail begins with an answer")
  Row { id: trail.id, name: trail.name, answers: trail.answers, latest }
}

fn columns() -> List<data_table.Column> {
  kinds = Answer.all.map(kind => FilterOption { value: kind.name, label: answer_label(kind) })
  [
    data_table.column("name.title", say(:song), cell_class: "wrap", also_shows: ["name.artist"]),
    data_table.column("trail", say(:trail), has_data: false),
    data_table.column("latest.answer", say(:latest), options: kinds, cell_class: "wide-only"),
    data_table.column("latest.week", say(:week), cell_class: "wide-only"),
  ]
}

// Whether the listener gave one answer, and the other in some later week.
fn went(trail: SongTrail, from: Answer, to: Answer) -> Bool {
  first = trail.answers.find_where(past => past.answer == from) else return false
  trail.answers[first..].any(past => past.answer == to)
}

view HistoryScreen() at "/history" in Shell {
  live trails = await Server.own_history.trails()
  live rows = @trails.map(trail => Row(trail))
  live table = data_table.table(@rows, row => row.id, columns(), default_sort: "-latest.week")

  <title>{say(:my_answers)}</title>
  <header><hgroup><h1>{say(:my_answers)}</h1><p>{say(:about)}</p></hgroup></header>
  if @trails.is_empty() {
    <p class="empty">{say(:nothing_yet)}</p>
    return
  }
  <dl class="stats">
    <div><dt>{say(:songs)}</dt><dd>"{@trails.size}"</dd></div>
    <div>
      <dt>{say(:discovered)}</dt><dd>"{@trails.count(it => went(it, :unknown, :like))}"</dd>
    </div>
    <div><dt>{say(:worn_out)}</dt><dd>"{@trails.count(it => went(it, :like, :tired))}"</dd></div>
  </dl>
  <DataTable table={@table} label={say(:my_answers)}>
    view cell(row, field) {
      match field {
        "name.title" => <SongLabel name={row.name}/>
        "trail" => <Trail answers={row.answers[max(0, row.answers.size - most_steps_shown)..]}/>
        "latest.answer" => <AnswerChip answer={row.latest.answer}/>
        else => "{row.latest.week}"
      }
    }
  </DataTable>
}

view Trail(answers: List<PastAnswer>) {
  <span class="trail">
    for past in answers {
      words = say(:step(past.week, answer_label(past.answer)))
      <span class="step tone-{past.answer.name}" role="img" aria-label={words} data-tip={words}>
        <AnswerIcon answer={past.answer}/>
        <small>"{past.week}"</small>
      </span>
    }
  </span>
  for note in other_names(answers) { <small class="asked-as">{note}</small> }
}

// A line for each other name that the song was asked under, with its weeks.
fn other_names(answers: [PastAnswer]) -> List<Text> {
  var weeks_by_name = Map<SongName, List<Text>>()
  for past in answers {
    if past.asked_as is some(name) { weeks_by_name.get_or_insert(name, []).push("{past.week}") }
  }

  weeks_by_name.map((name, weeks) => say(:in_weeks(weeks.size, locale.list(weeks), asked_as(name))))
}
