#!/usr/bin/env python3
"""Times the built server on 100 trainees who all differ, 20 ingredients and 52 rounds.

A forecast, a correction and closing a round are timed at exact targets, where the searches use all
their steps.
The limits are on the server's own processor time, so that a busy machine doesn't fail the test.
"""
import csv, http.client, io, itertools, json, os, random, re, subprocess, time, uuid

PORT = int(os.environ["PORT"])
TRAINEES, INGREDIENTS, ROUNDS = 100, 20, 52

# The longest note, of characters that each take work to write out.
NOTE = '🌽,="\n' * 100


class Client:
    def __init__(self):
        self.cookie = ""

    def call(self, route, /, **arguments):
        connection = http.client.HTTPConnection("127.0.0.1", PORT)
        headers = {"content-type": "application/json", "cookie": self.cookie,
                   "idempotency-key": str(uuid.uuid4())}
        connection.request("POST", "/_calls/" + route, json.dumps(arguments), headers)
        reply = connection.getresponse()
        body = reply.read()
        self.cookie = (reply.getheader("set-cookie") or self.cookie).split(";")[0]
        connection.close()
        if reply.status >= 300:
            raise RuntimeError(f"{route}: {reply.status} {body}")
        return json.loads(body or "null")


def start(program):
    settings = {"ADMIN_EMAIL": "admin@example.com", "ADMIN_PASSWORD": "a-password", "SMTP": "log"}
    server = subprocess.Popen([program], env=os.environ | settings, stderr=open("server.log", "w"))
    admin = Client()
    for _ in range(300):
        try:
            admin.call("account/sign_in", email="admin@example.com", password="a-password")
            return server, admin
        except ConnectionError:
            time.sleep(0.1)
    server.kill()
    raise RuntimeError("the server didn't start")


def new_trainee(name, class_code):
    trainee = Client()
    account = {"name": name, "email": f"{name}@example.com", "password": "a-password"}
    trainee.call("account/join", code=None, **account)
    for _ in range(1000):
        if mail := re.search(f'to "{name}@.*\n.*mail: +(\\S+)\n', open("server.log").read()):
            break
        time.sleep(0.01)
    trainee.call("account/join", code=mail[1], **account)
    trainee.call("roster/join", code=class_code)
    return trainee


def start_class(admin, feed):
    id = admin.call("classes/start", title="Large", example="pig_grower")
    was = admin.call("classes/overview", id=id)["feed"]
    admin.call("classes/set_feed", id=id, change={"was": was, "now": feed})
    return id


def hand_in(trainee, id, terms, mix):
    bench = trainee.call("recipes/bench", id=id)
    change = {"was": bench["recipe"], "now": {"mix": mix, "note": NOTE}}
    trainee.call("recipes/hand_in", id=id, number=bench["number"], terms=terms, change=change)


def exact_feed(rng):
    """Returns a feed that 5 kg of everything just meets, and the swaps that keep to its targets."""
    while True:
        meals = [(rng.randrange(400), rng.randrange(120)) for _ in range(INGREDIENTS)]
        protein, fiber = map(sum, zip(*meals))
        if protein % 20 == 0 and fiber % 20 == 0:
            break
    alike = {}
    for four in itertools.combinations_with_replacement(range(INGREDIENTS), 4):
        alike.setdefault(tuple(map(sum, zip(*(meals[i] for i in four)))), []).append(four)
    swaps = [pair for fours in alike.values() for pair in itertools.permutations(fours, 2)]
    ingredients = [
        {"id": i, "name": f"Meal {i}", "protein": p / 10, "fiber": f / 10, "price": 1, "max_kg": 12}
        for i, (p, f) in enumerate(meals)
    ]
    return swaps, {
        "name": "Exact",
        "protein": {"min": protein / 200, "max": protein / 200},
        "fiber": {"min": fiber / 200, "max": fiber / 200},
        "ingredients": ingredients,
    }


def swapped(rng, swaps, mix, taken):
    while True:
        less, more = rng.choice(swaps)
        moved = [kg - less.count(i) + more.count(i) for i, kg in enumerate(mix)]
        if 0 <= min(moved) and max(moved) <= 12 and moved not in taken:
            return moved


def timed(server, limit, client, route, **arguments):
    def seconds_used():
        ticks = open(f"/proc/{server.pid}/stat").read().rsplit(")")[-1].split()[11:13]
        return sum(map(int, ticks)) / os.sysconf("SC_CLK_TCK")

    before = seconds_used()
    reply = client.call(route, **arguments)
    seconds = seconds_used() - before
    print(f"{route}: {seconds:.2f} s")
    assert seconds < limit, f"{route} took {seconds:.2f} s, and has {limit}"
    return reply


def play(server, admin):
    rng = random.Random(1)
    swaps, feed = exact_feed(rng)
    id = start_class(admin, feed)
    code = admin.call("roster/get", id=id)["code"]
    trainees = [new_trainee(f"t{i}", code) for i in range(TRAINEES)]
    mixes = [[5] * INGREDIENTS] * TRAINEES

    # The other rounds have level prices, at which there's nothing to search for.
    timed_allowances = {1: 5, 2: 5, 3: 20, ROUNDS: 100}
    for number in range(1, ROUNDS + 1):
        is_timed = number in timed_allowances
        prices = [rng.randrange(10, 60) / 100 if is_timed else 0.25 for _ in range(INGREDIENTS)]
        figures = {"prices": prices, "allowance": timed_allowances.get(number, 5)}
        if is_timed and number > 1:
            forecast = timed(server, 2, admin, "rounds/forecast", id=id, **figures)
            assert forecast["trainee_count"] == TRAINEES

        terms = figures | {"news": ""}
        plan = {"terms": terms, "deadline": None}

        # The last round opens with a slip, which is corrected once everyone has handed in.
        opening = terms | {"prices": [1000] + prices[1:]} if number == ROUNDS else terms
        admin.call("rounds/open", id=id, number=number, feed=feed, plan=plan | {"terms": opening})
        for i, trainee in enumerate(trainees):
            mixes[i] = swapped(rng, swaps, mixes[i], mixes[:i])
            hand_in(trainee, id, opening, mixes[i])
        if opening != terms:
            change = {"was": plan | {"terms": opening}, "now": plan}
            timed(server, 2, admin, "rounds/correct", id=id, number=number, change=change)
        if is_timed:
            timed(server, 2, admin, "rounds/close", id=id, number=number)
        else:
            admin.call("rounds/close", id=id, number=number)

    standings = timed(server, 0.2, trainees[0], "results/standings", id=id)["trainees"]
    assert [len(it["scores"]) for it in standings] == [ROUNDS] * TRAINEES
    timed(server, 0.2, trainees[0], "results/last_best_move", id=id)
    for number in (2, ROUNDS):
        batches = timed(server, 0.2, trainees[0], "results/debrief", id=id, number=number)
        assert len(batches) == TRAINEES and all(it["best"]["cost"] <= it["cost"] for it in batches)
        assert not all(it["best"]["shortfall"]["is_cheapest"] for it in batches)

    assert sorted(it["mix"] for it in batches) == sorted(mixes)
    for it in batches:
        assert round(it["cost"] - sum(kg * price for kg, price in zip(it["mix"], prices)), 2) == 0

    began = time.monotonic()
    sheet = timed(server, 1, admin, "class_record/download", id=id)
    print(f"{len(sheet.encode()) / 1e6:.1f} MB arrived in {time.monotonic() - began:.2f} s")
    check_sheet(sheet, standings, batches)


def check_sheet(sheet, standings, last_batches):
    """Reads the download with Python's own reader, and compares it with what the screens get."""
    rows = list(csv.DictReader(io.StringIO(sheet, newline="")))
    assert [(row["Round"], row["Trainee"]) for row in rows] == [
        (str(number), f"t{i}") for number in range(1, ROUNDS + 1) for i in range(TRAINEES)
    ]
    scores = {it["name"]: it["scores"] for it in standings}
    for row in rows:
        score = scores[row["Trainee"]][int(row["Round"]) - 1]
        assert row["Cost"] == f"{score['cost']:.2f}" and row["Rank"] == str(score["rank"])
        assert row["Running cost"] == f"{score['running_cost']:.2f}"
        assert row["Missed"] == f"{score['shortfall']['missed']:.2f}"
        assert row["Search finished"] == ("yes" if score["shortfall"]["is_cheapest"] else "no")
        assert row["Note"].replace("'", "") == NOTE
    mixes = {it["name"]: it["mix"] for it in last_batches}
    for row in rows[-TRAINEES:]:
        assert [int(row[f"Meal {i}"]) for i in range(INGREDIENTS)] == mixes[row["Trainee"]]


if __name__ == "__main__":
    if not os.path.exists("/proc/self/stat"):
        open(os.environ["SKIP_FILE"], "w").write("it reads the server's time from /proc")
        raise SystemExit
    server, admin = start(os.environ["PROGRAM"])
    try:
        play(server, admin)
    finally:
        server.terminate()
        server.wait()
