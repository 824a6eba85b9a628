// Where a programmer follows the open week, and gets the next one ready.
import calls
import editing { Draft }
import locale
import messages
import router
import time
import widgets/dialog
import widgets/toasts
import ../../share/limits { max_days_ahead }
import ../../src/people
import ../../src/planning { OpenWeek }
import ../../src/songs { LibrarySong }
import ../../src/weeks
import ./layout { Field, Shell }
import ./lineup_editor { LineupAdders, LineupList }
import ./week_labels { open_until, week_name }

table Say                         | text: Literal? {
  this_week                       | `This week`
  nothing_open                    | `No week is open. Check the line-up, and put it to the panel.`
  on_air                          | `With the panel`
  turnout(count: Int, panel: Int) | `{count, plural, one {# listener has} other {# listeners have}} answered, of {panel} on the panel`
  turnout_alone(count: Int)       | `{count, plural, one {# listener has} other {# listeners have}} answered`
  song_list(count: Int)           | `{count, plural, one {# song} other {# songs}} on the list`
  sealed                          | `The totals stay sealed until the week closes.`
  last_day                        | `Last day`
  move_deadline                   | `Move the deadline`
  moved                           | `The deadline has been saved.`
  close_now                       | `Close now`
  ask_to_close(week: Int)         | `Close week {week} now?`
  closing_detail                  | `The answers will be locked and counted. A closed week can't be reopened.`
  close_it                        | `Close and count`
  lineup(week: Int)               | `Line-up for week {week}`
  lineup_detail(count: Int)       | `{count, plural, one {# song} other {# songs}}. Each stays from week to week until you take it off.`
  open(week: Int)                 | `Open week {week}`
  opening_detail                  | `It closes at midnight on its last day, Paris time. Its list can't change once it's open.`
}

Say is translated

view PlanningScreen() at "/planning" in Shell {
  live planning = await Server.planning.overview()
  live library = await Server.songs.library()
  live panel_size = await Server.people.panel_size()
  live listed = @library.filter(song => song.is_in_lineup)

  <title>{say(:this_week)}</title>
  if @planning.open_week is some(week) {
    <h1 class="sr-only">{say(:this_week)}</h1>
    <OpenWeekCard
      week={week}
      panel_size={@panel_size}
      today={@planning.today}
      key={week.dates.number}
    />
  } else {
    <header><hgroup><h1>{say(:this_week)}</h1><p>{say(:nothing_open)}</p></hgroup></header>
  }
  <div class="planning">
    <div class="stack">
      <hgroup>
        <h2>{say(:lineup(@planning.next_number))}</h2>
        <p>{say(:lineup_detail(@listed.size))}</p>
      </hgroup>
      <LineupList songs={@listed}/>
    </div>
    <div class="stack">
      if @planning.open_week is none {
        <OpeningForm number={@planning.next_number} songs={@listed} today={@planning.today}/>
      }
      <LineupAdders unlisted={@library.filter(song => not song.is_in_lineup)}/>
    </div>
  </div>
}

view OpeningForm(number: Int, songs: List<LibrarySong>, today: time.Date) {
  live shown_lineup = calls.deciding_on(songs.map(song => song.id))

  <form class="card" on.submit={await Server.weeks.open(number, @shown_lineup.seen, form)}>
    <DeadlineField today={today} name="last_day" value={today.plus_days(6)}/>
    <small class="muted">{say(:opening_detail)}</small>
    <button class="primary" disabled={songs.is_empty()}>{say(:open(number))}</button>
  </form>
}

view DeadlineField(today: time.Date, ...Field) {
  <Field
    label={say(:last_day)}
    type="date"
    min={today}
    max={today.plus_days(max_days_ahead)}
    required
    ...
  />
}

// This isn't in the card, which goes as soon as the week has closed.
action close(number: Int) {
  skip if running

  (question, detail) = (say(:ask_to_close(number)), say(:closing_detail))
  if await dialog.confirm(question, detail: detail, accept: say(:close_it)) {
    await Server.weeks.close_now(number)
    router.push("/results")
  }
}

view OpenWeekCard(week: OpenWeek, panel_size: Int, today: time.Date) {
  live number = week.dates.number
  var draft = Draft.of(week.dates.last_day)

  // Those who have left the panel since they answered still count.
  live turnout = if week.turnout > panel_size {
    say(:turnout_alone(week.turnout))
  } else {
    say(:turnout(week.turnout, panel_size))
  }

  <div class="studio dark">
    <div class="stack">
      <hgroup>
        <p class="on-air">{say(:on_air)}</p>
        <h2>{week_name(@number)}</h2>
        <p>{open_until(week.dates.last_day)}</p>
      </hgroup>
      <progress
        class="lit"
        value={week.turnout}
        max={max(panel_size, 1)}
        aria-hidden="true"
      ></progress>
      <p><strong>{@turnout}</strong>". {say(:sealed)}"</p>
      <details>
        <summary>{say(:song_list(week.titles.size))}</summary>
        <p>{locale.list(week.titles)}</p>
      </details>
    </div>
    <form
      edits={edit @draft}
      key={@number}
      on.submit={
        await Server.weeks.set_last_day(@number, form)
        toasts.show(say(:moved), kind: :success)
      }
    >
      <DeadlineField today={today} value={edit @draft}/>
      <button>{say(:move_deadline)}</button>
      <button type="button" on.click={close(@number)}>{say(:close_now)}</button>
    </form>
  </div>
}
