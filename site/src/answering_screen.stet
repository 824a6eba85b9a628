// The first screen, where a listener answers the week's songs.
import icons { Icon }
import messages
import router
import ../../share/answers { Answer }
import ../../src/account
import ../../src/answering { Question, Questionnaire }
import ./answer_labels { AnswerChip, AnswerIcon, answer_label }
import ./excerpt_player { PlayButton, Player, recording_of, stop_playing }
import ./layout { Shell }
import ./reminder_switch { ReminderSwitch }
import ./song_label { SongLabel }
import ./week_labels { open_until, week_days, week_name }

table Say                           | text: Literal? {
  this_week                         | `This week`
  not_yet                           | `The first songs are on their way`
  not_yet_detail                    | `They'll be here as soon as the station opens its first week.`
  question                          | `Do you know these songs?`
  progress(done: Int, total: Int)   | `{done} of {total} answered`
  how
    | `Each answer is saved as you give it. The station sees counts, with no names, though it could sometimes work out your answers from them.`
  thanks                            | `That's all of them. Thank you! You can change your mind until the week closes.`
  known                             | `If you know it`
  choice(answer: Text, title: Text) | `{answer}: {title}`
  clear                             | `Clear my answer`
  closed                            | `This week has closed`
  closed_detail                     | `Your answers are locked. The next songs will be here when the next week opens.`
  skipped                           | `Not answered`
}

Say is translated

view AnsweringScreen() at "/" in Shell {
  live latest = await Server.answering.latest()
  live me = await Server.account.me()

  task send_programmers_on {
    run while @me.role is not :listener

    router.replace("/planning")
  }

  <title>{say(:this_week)}</title>
  if @me.role is not :listener { return }
  match @latest {
    some(week) if week.is_closed => <ClosedWeek week={week}/>
    some(week) => <OpenWeek week={week} key={week.dates.number}/>
    none => <div class="empty">
      <Icon name={icons.headphones}/>
      <h1>{say(:not_yet)}</h1>
      <p>{say(:not_yet_detail)}</p>
    </div>
  }
  <ReminderSwitch/>
}

view OpenWeek(week: Questionnaire) {
  live done = week.questions.count(question => question.answer is not none)
  live total = week.questions.size

  // Otherwise an excerpt that was left playing would start again on coming back.
  task start_in_silence { stop_playing() }

  <header>
    <hgroup>
      <p class="eyebrow">"{week_name(week.dates.number)} · {open_until(week.dates.last_day)}"</p>
      <h1>{say(:question)}</h1>
      <p>{say(:how)}</p>
    </hgroup>
  </header>
  <ul class="questions">
    for question in week.questions {
      <OpenQuestion question={question} week={week.dates.number}/>
    }
  </ul>
  <div class="progress" class.finished={@done == @total} role="status">
    <strong>{say(:progress(@done, @total))}</strong>
    if @done == @total {
      <span>{say(:thanks)}</span>
    } else {
      <progress class="lit" value={@done} max={@total} aria-hidden="true"></progress>
    }
  </div>
}

view OpenQuestion(question: Question, week: Int) {
  // An answer shows at once, and goes back if the server refuses it.
  live answer = match Server.answering.set.pending_for(question.song_id) {
    some(sent) => sent.answer
    none => question.answer
  }

  live recording = recording_of(question.song_id, question.excerpt_version)

  fn choose(chosen: Answer?) { Server.answering.set(question.song_id, week, chosen) }

  <li tabindex="-1">
    <div class="asked">
      <SongLabel name={question.name}/>
      if @recording is some(recording) {
        <PlayButton recording={recording} title={question.name.title}/>
      }
    </div>
    <div class="choices">
      <Choice answer={:unknown} chosen={@answer} question={question} on.click={choose(:unknown)}/>
      <span class="if-known">{say(:known)}</span>
      for opinion in [Answer.like, :tired, :dislike] key opinion {
        <Choice answer={opinion} chosen={@answer} question={question} on.click={choose(opinion)}/>
      }
    </div>
    if @answer is not none {
      <button
        class="ghost icon small clear"
        title={say(:clear)}
        aria-label={say(:choice(say(:clear), question.name.title))}
        on.click={choose(none)}
      >
        <Icon name={icons.x}/>
      </button>
    }
    if @recording is some(recording) {
      <Player recording={recording} key={recording.version}/>
    }
  </li>
}

view Choice(answer: Answer, chosen: Answer?, question: Question, ...button) {
  <button
    class="choice tone-{answer.name}"
    aria-pressed={chosen == answer}
    aria-label={say(:choice(answer_label(answer), question.name.title))}
    ...
  >
    <AnswerIcon answer={answer}/>
    {answer_label(answer)}
  </button>
}

view ClosedWeek(week: Questionnaire) {
  <header>
    <hgroup>
      <p class="eyebrow">"{week_name(week.dates.number)} · {week_days(week.dates)}"</p>
      <h1>{say(:closed)}</h1>
      <p>{say(:closed_detail)}</p>
    </hgroup>
  </header>
  <ul class="questions locked">
    for question in week.questions {
      <li>
        <SongLabel name={question.name}/>
        if question.answer is some(answer) {
          <AnswerChip answer={answer}/>
        } else {
          <span class="muted">{say(:skipped)}</span>
        }
      </li>
    }
  </ul>
}
