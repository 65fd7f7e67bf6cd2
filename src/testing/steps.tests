// What people do in a scene, by the calls that their pages would make.
import calls { CallError, Edit, Seen }
import time
import server/scenarios { TestClient, wait }
import ../../share/draw { Entrant, Game, GameNumber, Score, Side, Timing, at }
import ../../share/game_form { GameForm }
import ../../share/rink_time
import ../../share/team { TeamId }
import ../answering
import ../asking
import ../moving { Move }
import ../drafting { Settings }
import ../entries { Details }
import ../new_start { Moves }
import ../publishing
import ../results
import ../running_late { Ending }
import ./readings { draft_of, first_request, in_draft, preview_of, seen_now }

pub fn wait_until(moment: Moment) { wait(moment - Clock.now()) }

// Lets the mail that's queued go out, so that a later `sent_by` doesn't count it.
pub fn wait_for_mail() { wait(20s) }

// Lets each open page hear of what other people have changed.
pub fn wait_for_tabs() { wait(20s) }

// A mutation has to give its own refusal, and not leave that to the store's rules.
pub fn may_be_refused(action: fn() fails CallError) {
  action() catch e { expect e.kind is :invalid }
}

// ## Drafting and publishing

pub fn name_captain(organizer: TestClient, team: TeamId, captain_id: Str) {
  entry = organizer.send(Server.entries.list()).first_where(it => it.id == team) else never
  change = Edit.of(entry.details, Details { ..entry.details, captain_id: Text(captain_id) })
  _ = organizer.send(Server.entries.update(team, change))
}

pub fn add(organizer: TestClient, next: Game) {
  organizer.send(Server.drafting.add_game(GameForm(next)))
}

pub fn change(organizer: TestClient, number: GameNumber, make_edit: fn(edit GameForm)) {
  saved = GameForm(in_draft(organizer, number))
  var typed = copy saved
  make_edit(edit typed)
  _ = organizer.send(Server.drafting.update_game(number, Edit.of(saved, typed)))
}

pub fn move(organizer: TestClient, number: GameNumber, start: Moment) {
  local = rink_time.local(start)
  change(organizer, number, typed => { (typed.date, typed.time) = (local.date, local.time) })
}

pub fn cancel(organizer: TestClient, number: Int) {
  organizer.send(Server.drafting.remove_game(Seen.of(in_draft(organizer, number))))
}

pub fn set_timing(organizer: TestClient, timing: Timing) {
  saved = organizer.send(Server.drafting.settings())
  _ = organizer.send(Server.drafting.save_settings(Edit.of(saved, Settings { ..saved, timing })))
}

pub fn discard_draft(organizer: TestClient) {
  organizer.send(Server.publishing.discard_changes(Seen.of(draft_of(organizer))))
}

// Publishes whatever the organizer is offered. `confirmed` is who she means to leave with no game.
pub fn publish_draft(organizer: TestClient, message: Str = "", confirmed: List<Entrant>? = none) {
  plan = preview_of(organizer)
  (seen, warned) = (Seen.of(plan.proposal), Seen.of(confirmed else plan.stranded))
  organizer.send(Server.publishing.publish(seen, warned, confirmed is not none, message))
}

// ## Asking and answering

pub fn ask_teams(organizer: TestClient, note: Str = "") {
  organizer.send(Server.asking.ask(Seen.of(organizer.send(Server.asking.canvass()).unasked), note))
}

pub fn say(captain: TestClient, is_accepted: Bool, reason: Str = "") {
  captain.send(Server.answering.reply(first_request(captain), is_accepted, reason))
}

// ## Results, late finishes and new starts

pub fn enter_score(organizer: TestClient, number: Int, red: Int, yellow: Int) {
  organizer.send(Server.results.record(seen_now(number), Score { red, yellow }))
}

pub fn give_walkover(organizer: TestClient, number: Int, winner: Side) {
  organizer.send(Server.results.give_walkover(seen_now(number), winner))
}

pub fn take_back(organizer: TestClient, number: Int) {
  organizer.send(Server.results.take_back(seen_now(number)))
}

pub fn until(finish: Moment) -> Ending { :until(rink_time.local(finish).time) }

pub fn confirm_finish(person: TestClient, number: Int, ending: Ending, listed: [Move] = []) {
  person.send(Server.running_late.confirm(seen_now(number), ending, Seen.of(listed)))
}

pub fn read_and_confirm(organizer: TestClient, number: Int, ending: Ending) {
  listed = organizer.send(Server.running_late.preview(seen_now(number), ending)).delays
  confirm_finish(organizer, number, ending, listed)
}

pub fn run_late(organizer: TestClient, number: Int, finish: Moment) {
  read_and_confirm(organizer, number, until(finish))
}

pub fn clock_at(moment: Moment) -> time.TimeOfDay { rink_time.local(moment).time }

pub fn read_moves(organizer: TestClient, number: Int, new_start: Moment) -> Moves {
  organizer.send(Server.new_start.preview(seen_now(number), clock_at(new_start)))
}

pub fn confirm_start(
  person: TestClient,
  number: Int,
  new_start: Moment,
  listed: Moves = no_moves(),
) {
  person.send(Server.new_start.confirm(seen_now(number), clock_at(new_start), Seen.of(listed)))
}

// A list to send with a start that's refused before there's one to read.
pub fn no_moves() -> Moves {
  Moves { own: Move { number: 0, was: at(0), start: at(0), strip: 1 }, delays: [] }
}

pub fn give_start(organizer: TestClient, number: Int, new_start: Moment) {
  confirm_start(organizer, number, new_start, read_moves(organizer, number, new_start))
}
