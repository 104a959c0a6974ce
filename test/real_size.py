#!/usr/bin/env python3
"""Runs the built server with years of one reseller's sales, and checks its ratings after a kill.

Then it searches a list of 10,000 reviews.
"""
import contextlib
import http.client
import json
import os
import re
import socket
import subprocess
import tempfile
import time

PORT = int(os.environ["PORT"])
SALES = 2000
REWORDINGS = 2000
RULINGS = 300  # on one review, as well as one on each
SEARCHED = 10000
PASSWORD = "a-long-password"


class Client:
    def __init__(self):
        self.connection = http.client.HTTPConnection("127.0.0.1", PORT, timeout=30)
        self.headers = {"content-type": "application/json", "origin": f"http://127.0.0.1:{PORT}"}

    def call(self, export, **arguments):
        self.connection.request("POST", f"/_calls/{export}", json.dumps(arguments), self.headers)
        reply = self.connection.getresponse()
        body = reply.read()
        assert reply.status == 200, (export, reply.status, body)
        if cookie := reply.getheader("set-cookie"):
            self.headers["cookie"] = cookie.split(";")[0]
        return json.loads(body or "null")


def wait_for(find):
    for _ in range(300):
        with contextlib.suppress(OSError):
            if found := find():
                return found
        time.sleep(0.1)
    raise TimeoutError


@contextlib.contextmanager
def server(folder):
    settings = {"DATA": f"{folder}/data", "SMTP": "log"}
    settings |= {"ADMIN_EMAIL": "admin@example.com", "ADMIN_PASSWORD": PASSWORD}
    with open(f"{folder}/log", "w") as log:
        process = subprocess.Popen([os.environ["PROGRAM"]], env=os.environ | settings, stderr=log)
    try:
        wait_for(lambda: socket.create_connection(("127.0.0.1", PORT))).close()
        yield
    finally:
        process.kill()
        process.wait()


def signed_in(name):
    client = Client()
    client.call("account/sign_in", email=f"{name}@example.com", password=PASSWORD)
    return client


def joined(folder, name):
    def codes():
        return re.findall(r"mail: +(\w+-\w+-\w+)", open(f"{folder}/log").read())

    client, earlier = Client(), len(codes())
    details = {"name": name, "email": f"{name}@example.com", "password": PASSWORD}
    client.call("account/join", **details)
    client.call("account/join", **details, code=wait_for(lambda: codes()[earlier:])[0])
    return client


def open_shop(admin):
    """Adds one party of each kind, and has Sari work for the reseller."""
    admin.call("problems/add_usual")
    ids = {
        kind: admin.call("parties/add", kind=kind, details={"name": kind, "town": "Garut"})
        for kind in ["maker", "reseller", "courier"]
    }
    sari_id = next(it["id"] for it in admin.call("people/list") if it["name"] == "sari")
    admin.call("people/set_workplace", id=sari_id, change={"was": None, "now": ids["reseller"]})
    return ids


def trade(seller, dewi, ids):
    """Every fourth parcel is late and gets one star, and the rest get five."""
    listed = dewi.call("problems/to_tick")
    late = next(it["id"] for it in listed["problems"] if it["details"]["wording"]["english"] == "Arrived late")
    sale = {"buyer_name": "Dewi", "buyer_email": "dewi@example.com", "item": "s" * 120}
    sale |= {f"{kind}_id": party_id for kind, party_id in ids.items()}
    for number in range(SALES):
        stars, ticked = (1, [late]) if number % 4 == 0 else (5, [])
        written = {"stars": stars, "ticked": ticked, "comment": "c" * 600}
        sale_id = seller.call("sales/record", sale=sale)
        dewi.call("purchases/review", id=sale_id, seen_list=listed, written=written)


def hide_items(admin, reseller_id):
    for sale in admin.call("sales/ledger", wanted_id=reseller_id)["sales"]:
        admin.call("reviews/set_item_hidden", id=sale["id"], is_hidden=True)


def reword(admin):
    problem = admin.call("problems/list")[0]
    was = problem["details"]
    for number in range(REWORDINGS):
        now = was | {"wording": {"english": f"{number:60}", "indonesian": f"{number:60}"}}
        was = admin.call("problems/update", id=problem["id"], change={"was": was, "now": now})


def dispute_all(seller, reseller_id):
    """Sari disputes each review that counts for her, newest first. Returns their ids."""
    ids = [it["id"] for it in seller.call("sales/ledger")["sales"] if it.get("own_stars")]
    for sale_id in ids:
        seller.call("disputes/add", id=sale_id, named_id=reseller_id, reason="r" * 600)
    return ids


def rule(admin, version, decision):
    admin.call("rulings/rule", seen=version, decision=decision, note="n" * 600)


def rule_on_all(admin, reseller_id):
    """Strikes out the late parcels, and charges the rest to the maker with every problem."""
    charges = [{"problem_id": it["id"], "charged_to": "maker"} for it in admin.call("problems/list")]
    sales = admin.call("sales/ledger", wanted_id=reseller_id)["sales"]
    for sale in sales:
        decision = {"charge": charges} if sale.get("own_stars") else "strike"
        rule(admin, admin.call("rulings/case", id=sale["id"])["version"], decision)
    return [it["id"] for it in sales]


def fill_for_search(seller, dewi, ids):
    """Every 400th review says "Telat", and has the most bytes that it can. Returns their ids, newest first."""
    listed, late = dewi.call("problems/to_tick"), []
    sale = {"buyer_name": "Dewi", "buyer_email": "dewi@example.com", "item": "Sambal ijo! " * 10}
    sale |= {f"{kind}_id": party_id for kind, party_id in ids.items()}
    for number in range(SEARCHED):
        is_late = number % 400 == 0
        comment = "😡" * 595 + "Telat" if is_late else "Cafe\u0301 ju\u00adm\u2019at 😋" * 40
        sale_id = seller.call("sales/record", sale=sale)
        written = {"stars": 3, "ticked": [], "comment": comment}
        dewi.call("purchases/review", id=sale_id, seen_list=listed, written=written)
        if is_late:
            seller.call("replies/add", id=sale_id, named_id=ids["reseller"], text="🙏" * 600)
            seller.call("disputes/add", id=sale_id, named_id=ids["reseller"], reason="🙅" * 600)
            late.insert(0, sale_id)
    return late


def search(client, party_id, typed, after=""):
    started = time.monotonic()
    page = timed(client, "reviews/of_party", party_id=party_id, list="counted", after=after, typed=typed)
    assert time.monotonic() - started < 1, typed
    return page


def all_pages(client, export, field, **arguments):
    found, page = [], {"next": ""}
    while page.get("next") is not None:
        page = client.call(export, after=page["next"], **arguments)
        found += page[field]
    return found


def timed(client, export, **arguments):
    started = time.monotonic()
    result = client.call(export, **arguments)
    print(f"{export} took {1000 * (time.monotonic() - started):.0f} ms")
    return result


with tempfile.TemporaryDirectory() as folder:
    with server(folder):
        admin, seller, dewi = signed_in("admin"), joined(folder, "sari"), joined(folder, "dewi")
        ids = open_shop(admin)
        trade(seller, dewi, ids)
        hide_items(admin, ids["reseller"])
        reword(admin)
        disputed = dispute_all(seller, ids["reseller"])

    with server(folder):
        seller = signed_in("sari")
        assert len(timed(seller, "sales/ledger")["sales"]) == SALES
        board = timed(seller, "ratings/board")
        counts = {it["party"]["kind"]: it["rating"]["counts"] for it in board}
        assert counts["maker"] == counts["reseller"] == [0, 0, 0, 0, 1500], counts
        assert counts["courier"] == [500, 0, 0, 0, 1500], counts

        reviews = all_pages(seller, "reviews/of_party", "reviews", party_id=ids["courier"], list="counted")
        assert [it["item"] for it in reviews] == [""] * SALES
        changes = [it["id"] for it in all_pages(seller, "problems/history", "entries")]
        assert len(changes) == 9 + REWORDINGS and changes == sorted(set(changes), reverse=True)

        admin = signed_in("admin")
        assert timed(admin, "rulings/waiting_count") == len(disputed) == 1500
        waiting = [it["id"] for it in all_pages(admin, "rulings/waiting", "reviews")]
        assert sorted(waiting) == sorted(disputed)
        ruled = rule_on_all(admin, ids["reseller"])
        for _ in range(RULINGS):
            rule(admin, admin.call("rulings/case", id=ruled[-1])["version"], "stand")

    with server(folder):
        admin = signed_in("admin")
        assert admin.call("rulings/waiting_count") == 0
        assert len(timed(admin, "rulings/case", id=ruled[-1])["rulings"]) == 1 + RULINGS
        timed(admin, "sales/ledger", wanted_id=ids["reseller"])
        for it in timed(admin, "ratings/board"):
            counted = 1500 if it["party"]["kind"] == "maker" else 0
            assert it["rating"]["counts"] == [0, 0, 0, 0, counted], it
            assert it["spared"]["counts"] == [0, 0, 0, 0, 1500 - counted], it

        reviews = all_pages(admin, "reviews/of_party", "reviews", party_id=ids["courier"], list="ruled_on")
        assert [it["id"] for it in reviews] == ruled[::-1]

with tempfile.TemporaryDirectory() as folder:
    with server(folder):
        admin, seller, dewi = signed_in("admin"), joined(folder, "sari"), joined(folder, "dewi")
        ids = open_shop(admin)
        late = fill_for_search(seller, dewi, ids)

    with server(folder):
        seller, after = signed_in("sari"), ""
        for expected in [late[:10], late[10:20], late[20:]]:
            page = search(seller, ids["courier"], "TELAT sambal", after)
            assert [it["id"] for it in page["reviews"]] == expected and page["match_count"] == 25
            after = page.get("next")
        assert after is None

        look_alikes = [("CAF\u00c9 jum'at", SEARCHED - 25), ("cafe", 0)]
        for typed, count in [("sambal", SEARCHED), ("😋 " * 50, SEARCHED - 25), ("a" * 100, 0)] + look_alikes:
            assert search(seller, ids["courier"], typed)["match_count"] == count
