#!/usr/bin/env python3
"""Runs the built server with as many offices, links, servers and folders as it allows.

Every server holds SHARED_FOLDERS folders, and one sends the largest report. Each office is given a
preferred gateway, and the folders targets that they all miss. Then links and servers fail, and one
is renamed and restored from a backup. PROGRAM is the server, which saves its data in the current
folder and listens on PORT.
"""
import http.client
import json
import os
import random
import subprocess
import threading
import time
from concurrent.futures import ThreadPoolExecutor
from datetime import datetime, timedelta, timezone

OFFICES, LINKS, SERVERS, FOLDERS, FOLDERS_PER_SERVER = 1_000, 5_000, 2_000, 1_000, 100
SHARED_FOLDERS = int(os.environ.get("SHARED_FOLDERS", 2))
ADMIN = "a-long-token-for-the-tests"
DAYS = ["mon", "tue", "wed", "thu", "fri", "sat", "sun"]

local = threading.local()


def start():
    settings = {**os.environ, "ADMIN_TOKENS": f"ann:{ADMIN}", "DATA": "data"}
    server = subprocess.Popen(
        [os.environ["PROGRAM"]], env=settings, stdout=subprocess.PIPE, stderr=open("server.log", "a")
    )
    assert server.stdout.readline(), "the server didn't start"
    return server


def call(method, path, body=None, status=200, token=ADMIN):
    if not hasattr(local, "connection"):
        local.connection = http.client.HTTPConnection("127.0.0.1", int(os.environ["PORT"]), timeout=150)
    headers = {"authorization": f"Bearer {token}", "content-type": "application/json"}
    local.connection.request(method, path, None if body is None else json.dumps(body), headers)
    reply = local.connection.getresponse()
    text = reply.read()
    assert reply.status == status, (method, path, reply.status, text[:300])
    return json.loads(text) if text else None


def timed(title, work):
    began = time.monotonic()
    result = work()
    print(f"{title}: {time.monotonic() - began:.2f} s", flush=True)
    return result


def for_each(count, work):
    vars(local).pop("connection", None)  # The server closes one that's idle for 5 minutes.
    with ThreadPoolExecutor(4) as pool:
        return list(pool.map(work, range(count)))


def server_name(number):
    return f"s{number}".ljust(64, "-")


def add_link(number, status=201):
    """Links every office to one before it. Each link is open for 10 to 14 hours a day."""
    rng = random.Random(number)
    office, opens = 1 + number % (OFFICES - 1), rng.randrange(24)
    link = {
        "offices": [f"o{office}", f"o{rng.randrange(office)}"],
        "cost": rng.randint(1, 1_000_000),
        "hours": [{"days": DAYS, "from": opens, "to": (opens + rng.randint(10, 14)) % 24}],
    }
    call("PUT", f"/links/l{number}", link, status)


def add_server(number):
    call("PUT", f"/servers/{server_name(number)}", {"office": f"o{number % OFFICES}"}, 201)
    return call("POST", f"/servers/{server_name(number)}/key", status=201)["key"]


def check_in(key, folder_count, partners, status=200, days_ago=0):
    now = (datetime.now(timezone.utc) - timedelta(days=days_ago)).isoformat()
    exchanges = [
        {"partner": server_name(partner), "links": [f"l{partner}"], "succeeded_at": now, "failed_at": now}
        for partner in partners
    ]
    folders = [{"name": f"f{number}", "exchanges": exchanges} for number in range(folder_count)]
    return call("POST", "/check-in", {"folders": folders}, status, key)


def usual_check_in(keys, number):
    """One that's going to be stuck reports no success, or losing it would be a restore."""
    return check_in(keys[number], SHARED_FOLDERS, [0] if number % 10 else [])


def report_failures(key, folder_count, routes):
    """Reports no success, and a failure over each route with a different partner."""
    failed_at = datetime.now(timezone.utc).isoformat()
    exchanges = [
        {"partner": server_name(partner), "links": [f"l{link}" for link in route], "failed_at": failed_at}
        for partner, route in enumerate(routes)
    ]
    folders = [{"name": f"f{number}", "exchanges": exchanges} for number in range(folder_count)]
    return call("POST", "/check-in", {"folders": folders}, token=key)


def retry_elsewhere(key):
    """Repeats the most successes with failures over l1, and then has as many with unknown partners."""
    succeeded_at = datetime.now(timezone.utc).isoformat()

    def report(partners, link, failed_at=None):
        outcome = {"links": [link], "succeeded_at": succeeded_at, "failed_at": failed_at}
        exchanges = [{"partner": server_name(partner), **outcome} for partner in partners]
        folders = [{"name": f"f{number}", "exchanges": exchanges} for number in range(FOLDERS_PER_SERVER)]
        call("POST", "/check-in", {"folders": folders}, token=key)
        return [link["name"] for link in call("GET", "/links?limit=1000")["items"] if link["is_failing"]]

    add_link(1, status=200)  # Saving it forgets its successes.
    assert report(range(SERVERS), "l0") == []
    failed_at = datetime.now(timezone.utc).isoformat()
    assert timed("the most repeated successes", lambda: report(range(SERVERS), "l1", failed_at)) == ["l1"]
    assert timed("the most successes to remember", lambda: report(range(SERVERS, 2 * SERVERS), "l1")) == []


def break_things(keys):
    """The links that had no success fail, and both servers of every tenth office get stuck."""
    unproven = range(SERVERS, LINKS)
    timed("the longest failed route", lambda: report_failures(keys[1], SHARED_FOLDERS, [range(LINKS)]))
    routes = [[unproven[number], unproven[-1 - number]] for number in range(SERVERS)]
    timed("the largest check-in of failures", lambda: report_failures(keys[0], FOLDERS_PER_SERVER, routes))
    timed("stuck servers' check-ins", lambda: for_each(SERVERS // 10, lambda n: report_failures(keys[n * 10], SHARED_FOLDERS, [[], []])))

    status = timed("the status with failures", lambda: call("GET", "/status?limit=1000"))
    assert {office["office"] for office in status["folders"][0]["cut_off"]} == {f"o{n}" for n in range(0, OFFICES, 10)}
    assert sum(holder["is_stuck"] for holder in call("GET", "/folders/f0/plan")["holders"]) == SERVERS // 10
    links = timed("a page of links", lambda: call("GET", "/links?limit=1000"))["items"]
    assert all(link["is_failing"] == (int(link["name"][1:]) in unproven) for link in links)


def prefer_gateways():
    """Each office has two servers, and the job goes to the one that didn't have it."""
    before = call("GET", "/folders/f0/plan")
    others = [holder for holder in before["holders"] if not holder["is_gateway"]]

    def prefer(number):
        settings = {"office": others[number]["office"], "is_preferred_gateway": True}
        call("PUT", f"/servers/{others[number]['server']}", settings)

    timed("preferring a server in every office", lambda: for_each(OFFICES, prefer))
    after = call("GET", "/folders/f0/plan")
    assert all(old["is_gateway"] != new["is_gateway"] for old, new in zip(before["holders"], after["holders"]))
    assert after["summary"] == before["summary"]


def miss_every_target(keys):
    """Each check-in then works out all three plans of each folder."""
    cheapest = call("GET", "/folders/f0/plan")["summary"]
    tried = timed("trying a target", lambda: call("GET", "/folders/f0/plan?target_delay_minutes=720"))["summary"]
    assert tried["cheapest_cost"] == cheapest["cheapest_cost"] < tried["cost"]
    assert 720 < tried["worst_delay_minutes"] <= cheapest["worst_delay_minutes"]

    settings = {"deletions_remembered_days": 60, "target_delay_minutes": 720}
    for_each(FOLDERS, lambda number: call("PUT", f"/folders/f{number}", settings))
    assert call("GET", "/folders/f0/plan")["summary"] == tried
    late = timed("the late folders", lambda: call("GET", "/status?late=true&limit=1000"))["folders"]
    assert {folder["name"] for folder in late} == {f"f{number}" for number in range(SHARED_FOLDERS)}

    count = SERVERS // 10
    timed("a tenth of the check-ins, all late", lambda: for_each(count, lambda n: usual_check_in(keys, 1 + n)))


def rename_the_hub(keys):
    """It's given another name, and then its own again, which changes every holder's row."""
    succeeded_at = datetime.now(timezone.utc).isoformat()

    def report():
        exchanges = [{"partner": server_name(n), "succeeded_at": succeeded_at} for n in range(1, SERVERS)]
        folders = [{"name": f"f{number}", "exchanges": exchanges} for number in range(FOLDERS_PER_SERVER)]
        return call("POST", "/check-in", {"folders": folders}, token=keys[0])

    report()
    for old, new in [(0, 2 * SERVERS), (2 * SERVERS, 0)]:
        call("DELETE", f"/servers/{server_name(old)}", status=204)
        keys[0] = add_server(new)
        assert timed("a rename of the hub", report)["folders"][0]["status"] == "healthy"
        succeeded_at = datetime.now(timezone.utc).isoformat()
        report()


def restore_the_hub(keys):
    """The server that joins all the others is restored, which changes every holder's row."""
    for days_ago, isolated in [(59, 0), (61, 1)]:
        timed("a restore of the hub", lambda: check_in(keys[0], FOLDERS_PER_SERVER, range(SERVERS), days_ago=days_ago))
        assert call("GET", "/folders/f0/plan")["summary"]["isolated"] == isolated


def fill():
    for_each(OFFICES, lambda number: call("PUT", f"/offices/o{number}", {}, 201))
    for_each(LINKS, add_link)
    for_each(FOLDERS, lambda number: call("PUT", f"/folders/f{number}", {"deletions_remembered_days": 60}, 201))
    keys = for_each(SERVERS, add_server)

    call("PUT", "/offices/extra", {}, 409)
    call("PUT", "/links/extra", {"offices": ["o0", "o1"], "cost": 1}, 409)
    call("PUT", "/folders/extra", {"deletions_remembered_days": 60}, 409)
    call("PUT", "/servers/extra", {"office": "o0"}, 409)
    check_in(keys[0], FOLDERS_PER_SERVER + 1, [], 400)
    return keys


def partners_in_plan():
    """Checks that the first folder's plan is a tree of all the servers, and returns its partners."""
    plan = timed("a folder's plan", lambda: call("GET", "/folders/f0/plan"))
    partners = {server_name(number): set() for number in range(SERVERS)}
    for connection in plan["connections"]:
        partners[connection["from"]].add(connection["to"])
        partners[connection["to"]].add(connection["from"])

    reached, waiting = set(), [server_name(0)]
    while waiting:
        reached.add(waiting[-1])
        waiting += partners[waiting.pop()] - reached
    assert len(reached) == SERVERS and len(plan["connections"]) == SERVERS - 1
    return partners


def main():
    server = start()
    try:
        keys = timed("registering everything", fill)
        timed("every server's check-in", lambda: for_each(SERVERS, lambda n: usual_check_in(keys, n)))
        reply = timed("the largest check-in", lambda: check_in(keys[0], FOLDERS_PER_SERVER, range(SERVERS)))
        partners = partners_in_plan()
        assert {partner["server"] for partner in reply["folders"][0]["partners"]} == partners[server_name(0)]

        status = timed("the status of every folder", lambda: call("GET", "/status?limit=1000"))
        assert status["cut_off"] == [] and len(status["folders"]) == FOLDERS
        assert status["folders"][0]["healthy"] == SERVERS and status["folders"][0]["worst_delay_minutes"] > 0
        for table in ["offices", "links", "servers", "folders"]:
            assert len(call("GET", f"/{table}?limit=1000")["items"]) == 1_000

        prefer_gateways()
        miss_every_target(keys)
        retry_elsewhere(keys[0])
        break_things(keys)
        rename_the_hub(keys)
        restore_the_hub(keys)
        partners = partners_in_plan()

        server.kill()
        server.wait()
        del local.connection
        server = timed("a restart", start)
        assert partners_in_plan() == partners
    finally:
        server.terminate()
        exit_code = server.wait()
    assert exit_code == 0


main()
