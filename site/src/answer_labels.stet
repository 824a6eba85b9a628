// Each answer has one icon and one color, on every screen.
import icons { Icon }
import messages
import ../../share/answers { Answer }

table Say | text: Literal? {
  unknown | `Don't know it`
  like    | `Like it`
  tired   | `Tired of it`
  dislike | `Dislike it`
}

Say is translated

pub fn answer_label(answer: Answer) -> Text {
  match answer {
    :unknown => say(:unknown)
    :like => say(:like)
    :tired => say(:tired)
    :dislike => say(:dislike)
  }
}

pub view AnswerIcon(answer: Answer) {
  match answer {
    :unknown => <Icon name={icons.circle_question_mark}/>
    :like => <Icon name={icons.heart}/>
    :tired => <Icon name={icons.battery_low}/>
    :dislike => <Icon name={icons.thumbs_down}/>
  }
}

pub view AnswerChip(answer: Answer) {
  <span class="chip tone-{answer.name}"><AnswerIcon answer={answer}/>{answer_label(answer)}</span>
}
