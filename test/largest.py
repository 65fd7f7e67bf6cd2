#!/usr/bin/env python3
"""Runs the largest tournament that's allowed through the built server: 64 teams and 250 games."""
import datetime
import json
import os
import subprocess
import tempfile
import time
import urllib.error
import urllib.request
import uuid

URL = os.environ["URL"]
ADMIN = {"email": "admin@example.com", "password": "a long test password"}
# Nothing listens on this port, so mail is queued and never sent.
MAIL = {"SMTP": f"127.0.0.1:{int(os.environ['PORT']) + 1}", "MAIL_FROM": "app@example.com", "SITE_URL": URL}
FIRST_DAY = datetime.date.today() + datetime.timedelta(days=30)

browser = urllib.request.build_opener(urllib.request.HTTPCookieProcessor())
slowest = {}


def call(name, /, **arguments):
    headers = {"content-type": "application/json", "origin": URL, "idempotency-key": str(uuid.uuid4())}
    request = urllib.request.Request(f"{URL}/_calls/{name}", json.dumps(arguments).encode(), headers)
    began = time.monotonic()
    try:
        body = browser.open(request, timeout=30).read()
    except urllib.error.HTTPError as refusal:
        raise SystemExit(f"{name}: {refusal.code} {refusal.read().decode()}")
    slowest[name] = max(slowest.get(name, 0), time.monotonic() - began)
    return json.loads(body) if body else None


def wait_for_server():
    for _ in range(200):
        try:
            return browser.open(f"{URL}/healthz", timeout=5)
        except OSError:
            time.sleep(0.1)
    raise SystemExit("the server didn't start")


def add_rematches(count):
    """Each is between the last game's two teams, so the paths get as long as they can be."""
    last = len(call("drafting/desk")["tournament"]["draw"]["games"])
    for number in range(last, count):
        day = FIRST_DAY + datetime.timedelta(days=number)
        game = {"date": str(day), "time": "12:00", "strip": 1}
        call("drafting/add_game", typed={**game, "red": f"winner-{number}", "yellow": f"loser-{number}"})


def publish():
    plan = call("publishing/preview")
    call("publishing/publish", seen=plan["proposal"], warned=plan["stranded"], is_confirmed=True, message="")
    return plan["stranded"]


def with_result(fixture):
    results = dict(call("notice_board/published")["draw"]["results"])
    return {**fixture, "result": results[fixture["number"]]}


def run_tournament():
    call("account/sign_in", **ADMIN)
    call("entries/add", lines="\n".join(f"Team {number}" for number in range(64)))
    team = {"name": "Team 0", "club": ""}
    captain = {"captain_id": call("people/list")[0]["id"]}
    call("entries/update", id=1, change={"was": team, "now": {**team, **captain}})
    hours = {"date": str(FIRST_DAY), "first": "09:00", "last": "19:00"}
    call("drafting/lay_out", road_count=3, hours=hours, seed=7)
    add_rematches(250)
    assert call("drafting/desk")["clash_count"] == 0
    publish()

    games = [game for _, game in call("notice_board/published")["draw"]["games"]]
    assert len(games) == 250
    call("drafting/shift", seen=games, minutes=10, is_earlier=True)
    call("asking/ask", seen=call("asking/canvass")["unasked"], note="")
    assert len(call("publishing/preview")["held_games"]) == 250
    assert call("asking/canvass")["unasked"] == []
    call("answering/reply", seen=call("answering/inbox")[-1]["asked"], is_accepted=True, reason="")
    last = call("answering/inbox")[-1]
    assert (last["asked"]["question"]["game"], last["agreed_count"], last["team_count"]) == (250, 1, 64)

    first = {"number": 1, "red": games[0]["red"]["team"], "yellow": games[0]["yellow"]["team"], "result": None}
    call("results/give_walkover", seen=first, winner="yellow")
    call("results/take_back", seen=with_result(first))
    call("results/give_walkover", seen=first, winner="yellow")
    call("results/give_walkover", seen=with_result(first), winner="red")
    assert call("notice_board/latest_news")["changes"][0].startswith("Correction:")

    # A redraw after a result is the most work to publish.
    call("publishing/discard_changes", seen=call("drafting/desk")["tournament"]["draw"])
    call("drafting/remove_game", seen=games[-1])
    assert len(publish()) == 2

    # This strands the most: the two teams that have played, and every other winner and loser.
    for game in reversed(games[32:-1]):
        call("drafting/remove_game", seen=game)
    assert len(publish()) == 64


def draft_games():
    return [game for _, game in call("drafting/desk")["tournament"]["draw"]["games"]]


def shift(games, minutes):
    call("drafting/shift", seen=games, minutes=abs(minutes), is_earlier=minutes < 0)


def draft_with_no_slack():
    """Four rounds that mix all the teams, and then rematches. They follow each other on one strip."""
    settings = call("drafting/settings")
    no_rest = {**settings, "timing": {**settings["timing"], "rest_minutes": 0}}
    call("drafting/save_settings", change={"was": settings, "now": no_rest})
    tomorrow = {"date": str(datetime.date.today() + datetime.timedelta(days=1)), "time": "12:00"}
    for i in range(250):
        if i < 32:
            red, yellow = f"team-{2 * i + 1}", f"team-{2 * i + 2}"
        elif i < 128:
            first = i - i % 32 - 31 + 2 * (i % 16)
            side = "winner" if i % 32 < 16 else "loser"
            red, yellow = f"{side}-{first}", f"{side}-{first + 1}"
        else:
            red, yellow = f"winner-{i}", f"loser-{i}"
        call("drafting/add_game", typed={**tomorrow, "strip": 1, "red": red, "yellow": yellow})
    for first in range(1, 250):
        shift(draft_games()[first:], 120)


def start_draft_now():
    """Returns the first start, with enough of its minute left to publish it."""
    if time.time() % 60 > 45:
        time.sleep(61 - time.time() % 60)
    now = time.time() // 60 * 60
    while minutes := round(datetime.datetime.fromisoformat(draft_games()[0]["start"]).timestamp() - now) // 60:
        shift(draft_games(), -min(minutes, 1440))
    return now


def enter_teams_with_captains():
    call("account/sign_in", **ADMIN)
    call("entries/add", lines="\n".join(f"Team {number}" for number in range(64)))
    for number in range(63):
        call("people/invite", name=f"Captain {number}", email=f"{number}@example.com", role="member")
    for number, person in enumerate(call("people/list")):
        team = {"name": f"Team {number}", "club": ""}
        call("entries/update", id=number + 1, change={"was": team, "now": {**team, "captain_id": person["id"]}})


def run_late():
    enter_teams_with_captains()
    draft_with_no_slack()
    start = start_draft_now()
    publish()

    first = {"number": 1, "red": 1, "yellow": 2, "result": None}
    os.environ["TZ"] = "GMT0BST,M3.5.0/1,M10.5.0"
    time.tzset()
    finish = time.strftime("%H:%M", time.localtime(start + 6 * 3600))
    delays = call("running_late/preview", seen=first, ending={"until": finish})["delays"]
    assert len(delays) == 249
    call("running_late/confirm", seen=first, ending={"until": finish}, listed=delays)
    assert len(call("notice_board/latest_news")["changes"]) == 250
    call("running_late/confirm", seen=first, ending={"just_now": {"red": 7, "yellow": 6}}, listed=[])
    call("results/take_back", seen=with_result(first))
    assert not call("publishing/preview")["has_changes"]


def start_late():
    enter_teams_with_captains()
    draft_with_no_slack()
    publish()

    first = {"number": 1, "red": 1, "yellow": 2, "result": None}
    moves = call("new_start/preview", seen=first, start="23:59")
    assert len(moves["delays"]) == 249
    call("new_start/confirm", seen=first, start="23:59", listed=moves)
    assert len(call("notice_board/latest_news")["changes"]) == 250
    assert not call("publishing/preview")["has_changes"]


def hold_back_a_chain():
    """Each game is delayed into the next one's place, and the last gives way to a redraw that waits."""
    enter_teams_with_captains()
    draft_with_no_slack()
    publish()

    games = draft_games()
    call("drafting/remove_game", seen=games[-1])
    early = {"date": str(datetime.date.today() + datetime.timedelta(days=1)), "time": "08:00", "strip": 2}
    call("drafting/add_game", typed={**early, "red": "team-1", "yellow": "team-3"})
    shift(games[:-1], 120)
    settings = call("drafting/settings")
    more_strips = {**settings, "timing": {**settings["timing"], "strips": 12}}
    call("drafting/save_settings", change={"was": settings, "now": more_strips})
    assert len(call("publishing/preview")["held_games"]) == 251
    publish()
    assert [game for _, game in call("notice_board/published")["draw"]["games"]] == games


def on_a_new_server(run):
    with tempfile.TemporaryDirectory() as folder:
        settings = {"ADMIN_EMAIL": ADMIN["email"], "ADMIN_PASSWORD": ADMIN["password"], "DATA": folder}
        server = subprocess.Popen([os.environ["PROGRAM"]], env={**os.environ, **MAIL, **settings}, stderr=subprocess.DEVNULL)
        try:
            wait_for_server()
            run()
        finally:
            server.terminate()
            server.wait()


try:
    on_a_new_server(run_tournament)
    on_a_new_server(run_late)
    on_a_new_server(start_late)
    on_a_new_server(hold_back_a_chain)
finally:
    for name, seconds in slowest.items():
        print(f"{seconds:6.3f} s  {name}")
