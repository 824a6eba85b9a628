// How the panel's feelings about one song have changed from week to week.
import fields
import messages
import extra/data_table
import ../../share/shifts { Comparison }
import ../../src/song_history { SongWeek }
import ../../src/state { SongName }
import ./answer_labels { AnswerChip, answer_label }
import ./figures_table { FigureCell, Figures, FiguresNote, figure_columns }
import ./flow_chart { FlowChart }
import ./flow_layout { stack_order }
import ./song_label { asked_as }
import ./tally_views { Legend, TallyBar }
import ./week_labels { week_name }

table Say                               | text: Literal? {
  life                                  | `Its life on the panel`
  about_chart
    | `Each ribbon follows the same listeners from one answer to their next. The bright amber ones are fans who have grown tired.`
  same_listeners(from: Int, to: Int)    | `The same listeners, from week {from} to week {to}`
  weeks_to_compare                      | `Weeks to compare`
  in_both(count: Int)                   | `{count, plural, =0 {Nobody} one {# listener} other {# listeners}} answered in both weeks.`
  group(count: Int, from: Int, to: Int) | `{count} said so in week {from}. In week {to}:`
  part(answer: Text, count: Int)        | `{answer}: {count}`
  every_week                            | `Every week`
  week                                  | `Week`
}

Say is translated

const most_weeks_drawn = 8

pub view SongStory(weeks: List<SongWeek>) {
  live answered = weeks.filter(week => week.tally.answered() > 0)

  if not @answered.is_empty() {
    <section>
      <header><h2>{say(:life)}</h2><Legend/></header>
      <FlowChart weeks={@answered[max(0, @answered.size - most_weeks_drawn)..]}/>
      <p><small class="muted">{say(:about_chart)}</small></p>
    </section>
    <SameListeners steps={steps_between(@answered)}/>
  }
  <section>
    <h2>{say(:every_week)}</h2>
    <WeeksTable weeks={weeks}/>
    <FiguresNote/>
  </section>
}

// The shifts that led to one week.
data Step { key week: Int, comparison: Comparison }

fn steps_between(weeks: [SongWeek]) -> List<Step> {
  weeks.filter_map(week => Step { week: week.dates.number, comparison: try week.comparison })
}

// The chart's ribbons in words, since only a pointer can reach their tooltips.
view SameListeners(steps: List<Step>) {
  var chosen: Int? = none

  latest = steps.last() else return
  shown = steps.first_where(step => step.week == @chosen) else latest
  (week, comparison) = (shown.week, shown.comparison)

  <section>
    <header>
      <hgroup>
        <h2>{say(:same_listeners(comparison.week, week))}</h2>
        <p>{say(:in_both(comparison.shifts.listeners()))}</p>
      </hgroup>
      if steps.size > 1 {
        <select aria-label={say(:weeks_to_compare)} value={week} on.change={@chosen = value}>
          for step in steps.reversed() {
            <option value={step.week}>
              "{week_name(step.comparison.week)} → {week_name(step.week)}"
            </option>
          }
        </select>
      }
    </header>
    <div class="shifts">
      for earlier in stack_order key earlier {
        now = comparison.shifts.from(earlier)
        if now.answered() == 0 { continue }
        given = stack_order.filter(answer => now.count(answer) > 0)
        <div class="card stack">
          <div><AnswerChip answer={earlier}/></div>
          <p>{say(:group(now.answered(), comparison.week, week))}</p>
          <TallyBar tally={now} has_tick={false}/>
          <small>
            {given.map(answer => say(:part(answer_label(answer), now.count(answer)))).join(" · ")}
          </small>
        </div>
      }
    </div>
  </section>
}

data Row { week: Int, asked_as: SongName?, figures: Figures }

Row is fields.Fields

view WeeksTable(weeks: List<SongWeek>) {
  live rows = weeks.map(week => Row {
    week: week.dates.number,
    asked_as: week.asked_as,
    figures: Figures(week.tally, week.comparison),
  })

  live columns = [data_table.Column { field: "week", label: say(:week) }] + figure_columns()
  live table = data_table.table(@rows, row => "{row.week}", @columns, default_sort: "-week")

  <data_table.Table table={@table} label={say(:every_week)}>
    view cell(row, field) {
      if field == "week" {
        <a href="/results?week={row.week}">{week_name(row.week)}</a>
        if row.asked_as is some(name) { <small class="asked-as">{asked_as(name)}</small> }
      } else {
        <FigureCell figures={row.figures} field={field}/>
      }
    }
  </data_table.Table>
  if @table.page_count > 1 { <data_table.Footer table={@table}/> }
}
