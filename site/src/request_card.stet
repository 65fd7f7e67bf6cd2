// A request to start earlier, as a captain answers it.
import calls
import icons { Icon }
import ../../share/paths
import ../../share/rink_time
import ../../share/tournament { Tournament }
import ../../src/answering { OpenRequest }

pub view RequestCard(shown: Tournament, request: OpenRequest) {
  live question = request.asked.question
  live answer = request.asked.answer
  live decision = calls.deciding_on(request.asked)
  var is_declining = false

  <article
    class="request"
    class.waiting={@answer == :waiting}
    aria-label="Request for game {@question.game}"
  >
    <h2>
      <Icon name={icons.alarm_clock}/>
      "Can you play game {@question.game} at {rink_time.day_and_clock(@question.start)}?"
    </h2>
    <p>{background(shown, request)}</p>
    if not request.note.is_blank() { <blockquote>{request.note}</blockquote> }
    <p class="muted">
      "{request.agreed_count} of {request.team_count.with_noun("team", "teams")} agreed so far. The announced draw stands until the organizer publishes the change."
    </p>
    if @is_declining {
      <form
        class="row"
        on.submit={
          await Server.answering.reply(@decision.seen, false, form)
          @is_declining = false
        }
      >
        <div>
          <input name="reason" aria-label="Reason" placeholder="Reason (optional)" autofocus/>
        </div>
        <button class="danger">"Send decline"</button>
        <button type="button" on.click={@is_declining = false}>"Back"</button>
      </form>
    } else {
      <div class="row">
        match @answer {
          :accepted => <span class="badge success">"You accepted"</span>
          :declined => <span class="badge danger">"You declined"</span>
          :waiting => {}
        }
        if @answer != :accepted {
          <button
            class.primary={@answer == :waiting}
            on.click={await Server.answering.reply(@decision.seen, true, "")}
          >
            if @answer == :waiting { "Accept" } else { "Accept after all" }
          </button>
        }
        if @answer != :declined {
          <button on.click={@is_declining = true}>
            if @answer == :waiting { "Decline" } else { "Decline after all" }
          </button>
        }
      </div>
    }
  </article>
}

// Says why this team is being asked.
fn background(shown: Tournament, request: OpenRequest) -> Text {
  question = request.asked.question
  game = shown.draw.games.get(question.game) else return "It's a new game, which you could be in."
  if not paths.could_play(shown.draw, question.team, game) {
    return "The draw is being changed, and you could now be in this game."
  }

  sooner = "That's {rink_time.span(game.start - question.start)} earlier than announced"
  is_certain = [game.red, game.yellow].any(entrant => shown.draw.team_in(entrant) == question.team)
  if is_certain {
    "{sooner}."
  } else {
    "{sooner}. Whether you're in it depends on results to come."
  }
}
