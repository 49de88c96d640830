#!/usr/bin/env python3
"""Times the dispatch of a paper that has two years of history, alone and amid other work.

A dispatch goes by one weekday, so to load quickly this has only two. slow/large_paper.sh has all.
"""
import os
import subprocess
import time
from concurrent.futures import ThreadPoolExecutor, wait
from datetime import datetime, timedelta, timezone
from pathlib import Path

from server import add_issues, call, plan, running

SHOPS = int(os.environ.get("SHOPS", 2000))
WEEKDAYS = int(os.environ.get("WEEKDAYS", 2))
TODAY = datetime.now(timezone.utc).date()
ISSUES = [TODAY + timedelta(1), TODAY + timedelta(2)]

senders = set()


def psql(*arguments):
    command = ["psql", "-qAt", "-v", "ON_ERROR_STOP=1", *arguments, os.environ["DATABASE_URL"]]
    return subprocess.run(command, check=True, stdout=subprocess.PIPE, text=True).stdout.strip()


def load_history():
    sizes = ["-v", f"shops={SHOPS}", "-v", f"weekdays={WEEKDAYS}", "-v", f"today={TODAY}"]
    psql(*sizes, "-f", Path(__file__).with_name("history.sql"))


def send_bundle():
    """One more shop returns another copy of last week's issues, which takes it from 19 to 18."""
    shop = len(senders) + 1
    declared = {str(issue - timedelta(7)): 1 for issue in ISSUES}
    call("POST", f"/shops/{shop}/bundles", {"declared": declared}, server=shop % 2)
    senders.add(shop)


def dispatch(issue, label):
    began = time.monotonic()
    totals = call("PUT", f"/dispatches/{issue}", {})
    print(f"{SHOPS} shops, {label}: {time.monotonic() - began:.1f} s", flush=True)
    return totals


def check_alone():
    assert dispatch(ISSUES[0], "alone")["wanted"] == 19 * SHOPS
    assert list(plan(ISSUES[0]).values()) == [19] * SHOPS


def check_two_amid_bundles(label):
    send_bundle()
    sent_before = set(senders)
    with ThreadPoolExecutor() as pool:
        dispatches = [pool.submit(dispatch, issue, label) for issue in ISSUES]
        while wait(dispatches, timeout=1).not_done:
            send_bundle()

    for issue, totals in zip(ISSUES, dispatches):
        shares = plan(issue)
        assert len(shares) == SHOPS and sum(shares.values()) == totals.result()["allotted"]
        for shop, copies in shares.items():
            right = [18] if shop in sent_before else [18, 19] if shop in senders else [19]
            assert copies in right


def check_amid_closing():
    def shops_due():
        return int(psql("-c", "select count(*) from shop where bill_closes_at <= now()"))

    psql("-c", "update shop set bill_closes_at = bill_closes_at - interval '168 hours'")
    while shops_due() == SHOPS:
        time.sleep(0.1)
    check_two_amid_bundles("two at once, amid bundles and the closing")
    while shops_due() > 0:
        time.sleep(1)


with running():
    load_history()
    add_issues(ISSUES)
    check_alone()
    check_two_amid_bundles("two at once, amid bundles")
    check_amid_closing()
