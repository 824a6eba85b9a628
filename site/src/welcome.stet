// What a visitor sees, whichever address they came to.
import icons { Icon }
import messages
import ../../share/answers { Answer }
import ./answer_labels { AnswerIcon }
import ./layout { LanguageLink }
import ./sign_in { SignInForm }

table Say  | text: Literal? {
  kicker   | `The listener panel`
  headline | `Loved, unknown or worn out?`
  pitch    | `A few songs each week, and one tap for each. Your answers help to decide what goes on air.`
  unknown  | `Don't know it yet? It may just need time.`
  like     | `Like it? Ask for more.`
  tired    | `Heard it too often? It can take a rest.`
  dislike  | `Not for you? Say so.`
}

Say is translated

fn promise_for(answer: Answer) -> Text {
  match answer {
    :unknown => say(:unknown)
    :like => say(:like)
    :tired => say(:tired)
    :dislike => say(:dislike)
  }
}

pub view Welcome() {
  <main class="welcome">
    <div class="pitch dark">
      <p class="kicker"><Icon name={icons.radio_tower}/>{say(:kicker)}</p>
      <h1>{say(:headline)}</h1>
      <p>{say(:pitch)}</p>
      <ul>
        for answer in Answer.all key answer {
          <li class="tone-{answer.name}"><AnswerIcon answer={answer}/>{promise_for(answer)}</li>
        }
      </ul>
    </div>
    <div class="door"><SignInForm/><LanguageLink/></div>
  </main>
}
