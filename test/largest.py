#!/usr/bin/env python3
"""Runs two copies of the built server on one database, with the largest requests and with races.

Each check adds the shops and issues that it needs, so it can run alone or after any other.
"""
from concurrent.futures import ThreadPoolExecutor
from datetime import date, timedelta

from server import add_issues, call, listed, new_shop, plan, running

MAX_COPIES = MAX_PRICE = 100_000
MAX_PRINT_RUN = 10_000_000

# As many as a bundle may have, from Monday 2024-01-01 to Tuesday 2024-12-31.
ISSUES = [str(date(2024, 1, 1) + timedelta(days)) for days in range(366)]


def largest_shop(starting_copies=MAX_COPIES):
    return new_shop("é" * 100, starting_copies)


def check_largest_bundle_and_bill():
    add_issues(ISSUES, MAX_PRICE)
    shop_id = largest_shop()
    shop = f"/shops/{shop_id}"
    for issue in ISSUES:
        call("PUT", f"{shop}/deliveries/{issue}", {"copies": MAX_COPIES})

    charged = call("POST", f"{shop}/bills", {"week": "2024-12-30"})
    assert charged["total"] == len(ISSUES) * MAX_COPIES * MAX_PRICE
    assert call("GET", f"{shop}/recommendations")["monday"] == 120_000
    assert plan("2025-01-06")[shop_id] == 120_000

    bundle = call("POST", f"{shop}/bundles", {"declared": dict.fromkeys(ISSUES, MAX_COPIES - 1)})
    counted = {"counted": dict.fromkeys(ISSUES, MAX_COPIES)}
    call("PUT", f"{shop}/bundles/{bundle['id']}/count", counted)
    assert call("POST", f"{shop}/bills", {"week": "2025-01-06"})["total"] == -charged["total"]
    assert call("GET", f"{shop}/bills/2024-12-30", server=1) == charged


def check_races():
    shop, neighbor, issue = f"/shops/{largest_shop()}", largest_shop(), ISSUES[0]
    add_issues([issue], MAX_PRICE)
    call("PUT", f"{shop}/deliveries/{issue}", {"copies": 100})

    def return_two_and_move_one(turn):
        call("POST", f"{shop}/bundles", {"declared": {issue: 2}}, turn % 2)
        moved = {"to_shop_id": neighbor, "issue": issue, "copies": 1}
        call("POST", f"{shop}/transfers", moved, turn % 2)

    with ThreadPoolExecutor(8) as pool:
        list(pool.map(return_two_and_move_one, range(40)))

    [standing] = call("GET", f"{shop}/issues")["items"]
    assert (standing["received"], standing["returned"], standing["credited"]) == (60, 80, 60)


def check_a_year_of_missed_deliveries():
    """If only recent days were read, the missed ones would push out the one good week."""
    add_issues(ISSUES, MAX_PRICE)
    shop_id = largest_shop(starting_copies=1)
    shop = f"/shops/{shop_id}"
    for number, issue in enumerate(ISSUES):
        call("PUT", f"{shop}/deliveries/{issue}", {"copies": 10 * (number + 1) if number < 7 else 0})

    expected = [12, 24, 36, 48, 60, 72, 84]
    quantities = call("GET", f"{shop}/recommendations")
    weekdays = "monday tuesday wednesday thursday friday saturday sunday".split()
    assert quantities == dict(zip(weekdays, expected))
    monday_to_sunday = [f"2025-01-{day}" for day in range(13, 20)]
    assert [plan(day)[shop_id] for day in monday_to_sunday] == expected


def check_largest_correction():
    """A full bundle is swapped for one with no issue in common, ten times, and then counted."""
    shop = f"/shops/{largest_shop()}"
    earlier = [str(date(2023, 12, 31) - timedelta(days)) for days in range(366)]
    add_issues(earlier + ISSUES, MAX_PRICE)
    old, new = dict.fromkeys(earlier, MAX_COPIES), dict.fromkeys(ISSUES, MAX_COPIES)
    path = f"{shop}/bundles/{call('POST', f'{shop}/bundles', {'declared': old})['id']}"

    def returned():
        items = listed(f"{shop}/issues")
        return {item["issue"]: item["returned"] for item in items if item["returned"] > 0}

    for turn, declared in enumerate([new, old] * 5):
        assert call("PUT", path, {"declared": declared}, turn % 2)["declared"] == declared
        assert returned() == declared
    counted = call("PUT", f"{path}/count", {"counted": new})
    assert [item["declared"] for item in counted["earlier"]] == [old, new] * 5
    assert counted["declared"] == old and returned() == new


def check_largest_dispatch():
    """The shops want more than the largest print run, and each has all the shut days it may."""
    issue = "2025-02-01"  # A Saturday, the one weekday on which they're open.
    ordering = [largest_shop() for _ in range(99)]  # One more order would take the whole print run.
    sharing = [largest_shop() for _ in range(201)]
    weekdays = "monday tuesday wednesday thursday friday sunday".split()
    shut_days = {"weekdays": weekdays, "periods": [{"from": day, "to": day} for day in ISSUES[:50]]}
    add_issues([issue], MAX_PRICE)
    for shop in ordering + sharing:
        assert call("PUT", f"/shops/{shop}/shut-days", shut_days) == shut_days
    for shop in ordering:
        call("PUT", f"/shops/{shop}/orders/{issue}", {"copies": MAX_COPIES})

    wanted = listed(f"/delivery-plans/{issue}")
    total = sum(item["copies"] for item in wanted)
    assert call("PUT", f"/dispatches/{issue}", {})["print_run"] == total > MAX_PRINT_RUN
    assert listed(f"/delivery-plans/{issue}") == wanted

    dispatch = call("PUT", f"/dispatches/{issue}", {"print_run": MAX_PRINT_RUN}, server=1)
    assert (dispatch["wanted"], dispatch["allotted"]) == (total, MAX_PRINT_RUN)
    shares = plan(issue)
    assert sum(shares.values()) == MAX_PRINT_RUN
    assert all(shares[shop] == MAX_COPIES for shop in ordering)

    # These want the same, and what's left doesn't divide evenly, so the lower ids get one more.
    split = [shares[shop] for shop in sharing]
    assert split == sorted(split, reverse=True) and split[0] - split[-1] == 1

    shortfalls = listed(f"/dispatches/{issue}/shortfalls")
    undelivered = [(shop, copies) for shop, copies in shares.items() if copies > 0]
    assert [(item["shop_id"], item["copies"]) for item in shortfalls] == undelivered


with running():
    check_largest_bundle_and_bill()
    check_races()
    check_a_year_of_missed_deliveries()
    check_largest_correction()
    check_largest_dispatch()
