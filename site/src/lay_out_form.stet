// Fills an empty draft with a usual draw, which the organizer can then change.
import ../../share/draw { Timing }
import ../../src/drafting
import ../../src/roads { Hours, RoadCount }
import ./layout { Field }

pub view LayOutForm(team_count: Int, timing: Timing) {
  fn lay_out(roads: RoadCount, from_hat: Bool, hours: Hours) {
    seed = if from_hat { some(u64(Random.below(1 << 50))) } else { none }
    await Server.drafting.lay_out(roads, hours, seed)
  }

  <form class="card settings" on.submit={await lay_out(form)}>
    <hgroup>
      <h2>"Lay out a draw for {team_count} teams"</h2>
      <p>"You can change any game afterward, or skip this and add games one by one."</p>
    </hgroup>
    <div>
      <label>
        "Format"
        <select name="roads" value="3">
          <option value="3">"A, B and C roads"</option>
          <option value="2">"A and B roads"</option>
          <option value="1">"One knockout"</option>
        </select>
      </label>
      <small class="muted">
        "Teams that lose early drop to the next road, so they get more games."
      </small>
    </div>
    <div class="fields">
      <Field label="First day" name="date" type="date" required/>
      <Field label="First start each day" name="first" type="time" value="09:00" required/>
      <Field label="Last start each day" name="last" type="time" value="19:00" required/>
    </div>
    <p class="muted">
      "It uses {Int(timing.strips).with_noun("strip", "strips")}, {timing.game_minutes} minutes for a game and {timing.rest_minutes} for rest. "
      <a href="/organize/settings">"Change these"</a>
    </p>
    <label><input name="from_hat" type="checkbox" checked/>"Draw the names from a hat"</label>
    <footer><button class="primary">"Lay out the draw"</button></footer>
  </form>
}
