// The card that's shown when a flight is over.
import icons { Icon }
import ../rules/course { Course }
import ../rules/flight { Award, Flight }
import ../trial
import ../verdict
import ../workshop

pub view ResultCard(flight: Flight) {
  live awards = flight.awards()

  <div class="result" class.home={flight.is_home()}>
    <h2>{verdict.title(flight)}</h2>
    <p id="summary">{verdict.summary(flight)}</p>
    <ul>
      for award in Award.all {
        <li class.won={@awards.has(award)}>
          <Icon name={icons.star}/>
          <span class="sr-only">
            if @awards.has(award) { "Won: " } else { "Not won: " }
          </span>
          {award.label}
        </li>
      }
    </ul>
    if verdict.advice(flight) is some(advice) {
      <p class="advice">
        if verdict.shortfall(flight) is some(shortfall) { <strong>"{shortfall} "</strong> }
        {advice}
      </p>
    }
    if flight.is_home() and Course.all.get(Int(workshop.course) + 1) is some(next) {
      <button class="primary small" on.click={go_on_to(next)}>
        "On to {next.title}"<Icon name={icons.arrow_right}/>
      </button>
    }
  </div>
}

fn go_on_to(course: Course) {
  trial.change_course(course)
  Window.focus("fly")
}
