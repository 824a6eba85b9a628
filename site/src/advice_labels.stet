// How advice is worded and colored, on every screen.
import icons { Icon }
import messages
import ../../share/advice { Advice }
import ../../share/answers { Answer }

table Say      | text: Literal? {
  play_heavily | `Play heavily`
  more_time    | `Give it time`
  rest         | `Rest it`
  drop         | `Drop it`
  fading       | `Fading`
  fading_tip   | `At least one in five of its returning fans has grown tired of it.`
}

Say is translated

pub fn advice_label(advice: Advice) -> Text {
  match advice {
    :play_heavily => say(:play_heavily)
    :more_time => say(:more_time)
    :rest => say(:rest)
    :drop => say(:drop)
  }
}

// Advice takes the color of the answer that usually leads to it.
pub table tone_of(advice: Advice) -> Answer {
  :play_heavily => :like
  :more_time    => :unknown
  :rest         => :tired
  :drop         => :dislike
}

pub view AdviceIcon(advice: Advice) {
  match advice {
    :play_heavily => <Icon name={icons.repeat}/>
    :more_time => <Icon name={icons.sprout}/>
    :rest => <Icon name={icons.moon}/>
    :drop => <Icon name={icons.circle_off}/>
  }
}

pub view AdviceChip(advice: Advice) {
  <span class="chip tone-{tone_of(advice).name}">
    <AdviceIcon advice={advice}/>
    {advice_label(advice)}
  </span>
}

pub view FadingMark() {
  <span class="chip outlined tone-tired" tabindex="0" data-tip={say(:fading_tip)}>
    <Icon name={icons.trending_down}/>
    {say(:fading)}
  </span>
}
