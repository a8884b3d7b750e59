#!/usr/bin/env python3
"""Runs the largest group through the built server, with a year of weekly sales, and then kills it."""
import datetime
import json
import os
import subprocess
import time
import urllib.error
import urllib.request

GROUP_SIZE = 1000
WEEKS = 52
URL = os.environ["URL"]
slowest = {}


def start(data="data"):
    settings = dict(os.environ, DATA=data, ADMIN_NAME="admin", ADMIN_PASSWORD="admin password")
    server = subprocess.Popen(
        [os.environ["PROGRAM"]], env=settings, stdout=subprocess.PIPE, stderr=subprocess.DEVNULL
    )
    assert server.stdout.readline(), "the server didn't start"
    return server


def call(token, method, path, body=None, expect=200):
    headers = {"content-type": "application/json"}
    if token:
        headers["authorization"] = f"Bearer {token}"
    data = None if body is None else json.dumps(body).encode()
    began = time.monotonic()
    try:
        reply = urllib.request.urlopen(urllib.request.Request(URL + path, data, headers, method=method))
    except urllib.error.HTTPError as refusal:
        reply = refusal
    text = reply.read()
    route = " ".join([method] + path.split("?")[0].split("/")[1::2])
    slowest[route] = max(slowest.get(route, 0), time.monotonic() - began)
    assert reply.status == expect, (method, path, reply.status, text[:300])
    return json.loads(text) if text else None


def log_in(name):
    return call(None, "POST", "/login", {"name": name, "password": f"{name} password"})["token"]


def read_all(token, path):
    items, cursor = [], ""
    while cursor is not None:
        page = call(token, "GET", f"{path}&cursor={cursor}")
        items, cursor = items + page["items"], page["next"]
    return items


def hire_everyone():
    """Returns the four roles' tokens, and a function that gives the date so many days from today."""
    admin = log_in("admin")
    roles = ["buyer", "finance", "compliance", "director"]
    for role in roles:
        call(admin, "POST", "/staff", {"name": role, "password": f"{role} password", "role": role}, 201)
    buyer, finance, compliance, director = map(log_in, roles)
    today = datetime.date.fromisoformat(call(buyer, "GET", "/policy")["today"])

    def day(offset):
        return str(today + datetime.timedelta(days=offset))

    return buyer, finance, compliance, director, day


def exercise():
    buyer, finance, compliance, director, day = hire_everyone()

    # Each product has the longest SKU, and had a new price every week for two years.
    skus = [f"{number:064}" for number in range(GROUP_SIZE)]
    history = [{"from": day(-7 * week), "value": 100 + week} for week in range(117, 13, -1)]
    history.append({"from": day(-91), "value": 100})
    for sku in skus:
        product = {"sku": sku, "name": "Coat", "cost": 75, "regular_prices": history}
        call(finance, "POST", "/products", product, 201)
    call(buyer, "PUT", "/groups/all", {"skus": skus}, 204)

    def propose(first, last, **terms):
        proposal = {"name": "Sale", "group": "all", "stacks": True, "from": day(first), "through": day(last)}
        return "/sales/" + call(buyer, "POST", "/sales", proposal | terms, 201)["id"]

    rule = {"days_required": 28, "lookback_days": 90, "coupon_days_count": True}
    call(compliance, "PUT", "/policy/former-prices", rule, 204)
    claims = {sku: 100 for sku in skus}
    for first in range(7, 7 * WEEKS + 1, 7):
        sale = propose(first, first + 1, kind="markdown", discount={"percent_off": 20}, former_prices=claims)
        call(compliance, "POST", sale + "/compliance-review", {"verdict": "accept"})
        call(buyer, "POST", sale + "/approve", {})

    # This coupon bears on every one of those claims, and takes every product below cost.
    call(director, "PUT", "/policy/freezes", {"freezes": [{"from": day(0), "through": day(9)}]}, 204)
    coupon = propose(2, 400, kind="coupon", discount={"amount_off": 10})
    check = call(finance, "GET", coupon + "/check")
    assert check["obstacles"] == ["needs_finance", "needs_override"], check["obstacles"]
    assert check["below_cost"] == {sku: 70 for sku in skus} and len(check["frozen_sales"]) == WEEKS
    call(finance, "POST", coupon + "/finance-review", {"verdict": "accept", "floors": check["below_cost"]})
    call(director, "POST", coupon + "/approve", {"override": "Clearing stock"})
    call(director, "POST", sale + "/cancel", {"override": "A misprint"})

    # This markdown would break nearly all of them.
    refused = call(buyer, "POST", propose(2, 400, kind="markdown", discount={"percent_off": 1}) + "/approve", {}, 409)
    assert refused["error"] == "breaks_approved_claim"

    # This is about as many prices as a request can hold.
    schedule = [{"from": day(401 + at), "value": 90 + at % 2} for at in range(6900)]
    path = f"/products/{skus[0]}/prices"
    call(finance, "PUT", path, {"regular_prices": schedule})
    schedule[0] = {"from": day(400), "value": 101}
    call(director, "PUT", path, {"regular_prices": schedule, "override": "A misprint"})
    [*_, entry] = read_all(buyer, "/overrides?limit=200")
    assert entry["regular_prices"]["after"] == schedule
    assert entry["regular_prices"]["before"] == [{"from": day(401), "value": 90}] + schedule[1:]

    # So is this of freezes. They come latest first, and each change frees only the last day.
    freezes = [{"from": day(at), "through": day(at)} for at in range(5300, -1, -1)]
    call(director, "PUT", "/policy/freezes", {"freezes": freezes}, 204)
    call(director, "PUT", "/policy/freezes", {"freezes": freezes[1:]}, 409)
    for freed in range(1, 21):
        call(director, "PUT", "/policy/freezes", {"freezes": freezes[freed:], "override": "A day less"}, 204)
    kept = read_all(buyer, "/overrides?limit=200")
    assert len(kept) == 23
    assert kept[-1]["subject"] == {"set_freezes": {"before": freezes[19:], "after": freezes[20:]}}

    call(buyer, "GET", f"/products/{skus[0]}/calendar?from=0001-01-01&through=9999-12-31")

    # Day 1 follows the day of adding, day 7 has a markdown and the coupon, and day 9 only the coupon.
    for offset, changed_count in [(0, 0), (1, GROUP_SIZE), (7, GROUP_SIZE), (8, 0), (9, GROUP_SIZE)]:
        on = day(offset)
        items = read_all(buyer, f"/price-list?on={on}&limit=200")
        assert [item["sku"] for item in items] == skus
        for item in items:
            [period] = call(buyer, "GET", f"/products/{item['sku']}/calendar?from={on}&through={on}")["periods"]
            assert item["regular_price"] == period["regular_price"]
            assert item["shelf"]["price"] == period["shelf_price"]
            assert item.get("with_coupons", item["shelf"])["price"] == period["lowest_price"]
        assert len(read_all(buyer, f"/price-list?on={on}&limit=200&changed=true")) == changed_count
    saving = call(buyer, "GET", f"/price-list/{skus[0]}?on={day(7)}")["with_coupons"]["saving"]
    assert (saving["was"], saving["amount"], saving["percent"]) == (100, 30, 30)

    # Every product gets the longest name, in the freeze. It's on the tags from tomorrow.
    name = "\U0001f9e5" * 200
    tags = {offset: read_all(buyer, f"/price-list?on={day(offset)}&limit=200") for offset in [0, 7]}
    for sku in skus:
        renamed = call(finance, "PUT", f"/products/{sku}/name", {"name": name})
        assert renamed["name"] == name and renamed == call(buyer, "GET", f"/products/{sku}")
    assert read_all(buyer, f"/price-list?on={day(0)}&limit=200") == tags[0]
    assert read_all(buyer, f"/price-list?on={day(7)}&limit=200") == [item | {"name": name} for item in tags[7]]

    call(buyer, "GET", "/sales?limit=200")
    call(buyer, "GET", "/products?limit=200")
    return buyer, f"/products/{skus[-1]}/calendar?from={day(-1000)}&through={day(1000)}"


def exercise_frozen_tags():
    buyer, finance, compliance, director, day = hire_everyone()
    skus = [f"{number:064}" for number in range(GROUP_SIZE)]
    history = [{"from": day(-200), "value": 100}]
    for sku in skus:
        call(finance, "POST", "/products", {"sku": sku, "name": "Coat", "cost": 10, "regular_prices": history}, 201)
    call(buyer, "PUT", "/groups/all", {"skus": skus}, 204)

    def run(percent, first, last):
        proposal = {"name": "Sale", "group": "all", "kind": "markdown", "discount": {"percent_off": percent}}
        proposal |= {"from": day(first), "through": day(last), "former_prices": {sku: 100 for sku in skus}}
        sale = "/sales/" + call(buyer, "POST", "/sales", proposal, 201)["id"]
        call(compliance, "POST", sale + "/compliance-review", {"verdict": "accept"})
        call(buyer, "POST", sale + "/approve", {})

    for first in range(1, 7 * WEEKS, 7):
        run(20, first, first + 1)

    # This has the same former price, and is never the better offer, so it alters none of them.
    call(director, "PUT", "/policy/freezes", {"freezes": [{"from": day(0), "through": day(30)}]}, 204)
    run(1, 1, 30)
    assert read_all(buyer, "/overrides?limit=200") == []


server = start()
try:
    token, calendar_path = exercise()
    calendar = call(token, "GET", calendar_path)
    assert min(period["lowest_price"] for period in calendar["periods"]) == 70

    server.kill()
    server.wait()
    server = start()
    assert call(token, "GET", calendar_path) == calendar, "the calendar changed in a restart"

    server.kill()
    server.wait()
    server = start("second-shop")
    exercise_frozen_tags()
finally:
    server.kill()
    server.wait()
    for route, seconds in slowest.items():
        print(f"{seconds * 1000:6.0f} ms  {route}")
