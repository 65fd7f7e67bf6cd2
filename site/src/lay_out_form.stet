// Fills an empty draft with a usual draw, which the organizer can then change.
import ../../src/drafting
import ../../src/roads { Hours, RoadCount }
import ./layout { Field }

pub view LayOutForm(team_count: Int) {
  fn lay_out(roads: RoadCount, from_hat: Bool, hours: Hours) {
    seed = if from_hat { some(u64(Random.below(1 << 50))) } else { none }
    await Server.drafting.lay_out(roads, hours, seed)
  }

  <form class="card settings" on.submit={await lay_out(form)}>
    <hgroup>
      <h2>"Lay out a draw for {team_count} teams"</h2>
      <p>"You can change any game afterward, or skip this and add games one by one."</p>
    </hgroup>
    <div>
      <label>
        "Format"
        <select name="roads" value="3">
          <option value="3">"A, B and C roads"</option>
          <option value="2">"A and B roads"</option>
          <option value="1">"One knockout"</option>
        </select>
      </label>
      <small class="muted">
        "A team that loses its first game drops to the B road. One that loses its second drops to the C road."
      </small>
    </div>
    <div class="fields">
      <Field label="First day" name="date" type="date" required/>
      <Field label="First start each day" name="first" type="time" value="09:00" required/>
      <Field label="Last start each day" name="last" type="time" value="19:00" required/>
    </div>
    <label><input name="from_hat" type="checkbox" checked/>"Draw the names from a hat"</label>
    <footer><button class="primary">"Lay out the draw"</button></footer>
  </form>
}
