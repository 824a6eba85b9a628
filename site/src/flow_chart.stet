// Draws what flow_layout.stet works out.
import messages
import ../../share/answers { Answer, Tally }
import ../../src/song_history { SongWeek }
import ./advice_labels { advice_label, tone_of }
import ./answer_labels { answer_label }
import ./flow_layout { Ribbon, stack_order }
import ./week_labels { week_name }
import ../../share/advice

table Say                                  | text: Literal? {
  label                                    | `Answers week by week. The table below has the same weeks' figures.`
  block(answer: Text, count: Int, of: Int) | `{answer}: {count} of {of}`
  ribbon(from: Text, to: Text, count: Int) | `{from} → {to}: {count, plural, one {# listener} other {# listeners}}`
}

Say is translated

// These are in the drawing's own units.
const width = 1000.0
const side_margin = 60.0
const stack_top = 28.0
const stack_height = 270.0
const stack_width = 38.0
const least_labeled_height = 15.0

fn y_of(fraction: F64) -> F64 { stack_top + fraction * stack_height }

fn center_of(index: Int, count: Int) -> F64 {
  if count == 1 { return side_margin }
  side_margin + (width - 2.0 * side_margin) * F64(index) / F64(count - 1)
}

// `weeks` are those in which the song had answers, from the oldest.
pub view FlowChart(weeks: List<SongWeek>) {
  live drawn_width = if weeks.size == 1 { 2.0 * side_margin } else { width }

  <div class="flow-chart" tabindex="0" role="img" aria-label={say(:label)}>
    <svg viewBox="0 0 {@drawn_width} 330" class.single={weeks.size == 1}>
      for i, week in weeks key week.dates.number {
        x = center_of(i, weeks.size)
        if i > 0 and week.comparison is some(comparison) {
          for ribbon in flow_layout.ribbons(weeks[i - 1].tally, week.tally, comparison.shifts)
              key (ribbon.from, ribbon.to) {
            <RibbonShape
              ribbon={ribbon}
              left={center_of(i - 1, weeks.size) + stack_width / 2.0}
              right={x - stack_width / 2.0}
            />
          }
        }
        <Stack week={week} x={x}/>
      }
    </svg>
  </div>
}

view Stack(week: SongWeek, x: F64) {
  live given = advice.advise(week.tally)

  <g>
    <text class="week" x={x} y="16">{week_name(week.dates.number)}</text>
    for answer in stack_order if week.tally.count(answer) > 0 key answer {
      <Block tally={week.tally} answer={answer} x={x}/>
    }
    <text class="advice tone-{tone_of(@given).name}" x={x} y="320">{advice_label(@given)}</text>
  </g>
}

view Block(tally: Tally, answer: Answer, x: F64) {
  live span = flow_layout.block(tally, answer)
  live top = y_of(@span.top)
  live height = y_of(@span.bottom) - @top

  <g
    class="block tone-{answer.name}"
    data-tip={say(:block(answer_label(answer), tally.count(answer), tally.answered()))}
  >
    <rect x={x - stack_width / 2.0} y={@top} width={stack_width} height={@height}/>
    if @height >= least_labeled_height {
      <text x={x} y={@top + @height / 2.0}>"{tally.count(answer)}"</text>
    }
  </g>
}

view RibbonShape(ribbon: Ribbon, left: F64, right: F64) {
  live middle = (left + right) / 2.0
  live start_top = y_of(ribbon.start.top)
  live start_bottom = y_of(ribbon.start.bottom)
  live end_top = y_of(ribbon.end.top)
  live end_bottom = y_of(ribbon.end.bottom)

  <path
    class="ribbon tone-{ribbon.to.name}"
    class.changed={ribbon.from != ribbon.to}
    class.tiring={ribbon.from is :like and ribbon.to is :tired}
    data-tip={say(:ribbon(answer_label(ribbon.from), answer_label(ribbon.to), ribbon.count))}
    d="M {left} {@start_top} C {@middle} {@start_top} {@middle} {@end_top} {right} {@end_top} V {@end_bottom} C {@middle} {@end_bottom} {@middle} {@start_bottom} {left} {@start_bottom} Z"
  />
}
