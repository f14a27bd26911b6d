// The goals along the top, and the line of advice over the bottom bar.
import icons { Icon }
import ./advice
import ./advice_words
import ./goals
import ./session

pub view Goals() {
  <ol class="goals" aria-label="Goals">
    for i, goal in goals.progress(session.current, session.holds_unaided) key i {
      <li class.met={goal.is_met}>
        <Icon name={if goal.is_met { icons.circle_check } else { icons.circle_dashed }}/>
        {goal.text}
        if goal.is_met { <span class="sr-only">" (done)"</span> }
      </li>
    }
  </ol>
}

pub view Advisor() {
  live tip = advice.advise(session.current, session.outlooks)

  <div class="advisor" class.urgent={@tip.is_urgent()}>
    <Icon name={if @tip.is_urgent() { icons.triangle_alert } else { icons.lightbulb }}/>
    <p id="advice" role="status">{advice_words.text(@tip)}</p>
    if @tip.about() is some(at) and at != session.selected {
      <button class="small" on.click={session.select(at)}>"Show me"</button>
    }
  </div>
}
