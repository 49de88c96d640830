#!/usr/bin/env python3
"""Sends many of the largest bundles at once, while a driver records deliveries to another shop."""
import time
import urllib.error
from collections import Counter
from concurrent.futures import ThreadPoolExecutor
from datetime import datetime, timedelta, timezone

from server import TOKEN, add_issues, call, listed, new_shop, running

TODAY = datetime.now(timezone.utc).date()
ISSUES = [str(TODAY - timedelta(days)) for days in range(366)]


def token_of(role, shop=None):
    account = call("POST", "/accounts", {"name": role, "role": role, "shop_id": shop})["id"]
    return call("POST", f"/accounts/{account}/token")["token"]


def send_bundle(shop, token, server):
    body = {"declared": dict.fromkeys(ISSUES, 1)}
    try:
        call("POST", f"/shops/{shop}/bundles", body, server, token)
        return 201
    except urllib.error.HTTPError as refusal:
        return refusal.code


def flood(label, senders):
    """Sends a bundle for each shop and token, checks what was saved, and returns the statuses."""
    driver, other_shop, waits = token_of("driver"), new_shop(), []
    with ThreadPoolExecutor(len(senders)) as pool:
        sent = [pool.submit(send_bundle, *sender, turn % 2) for turn, sender in enumerate(senders)]
        while not all(reply.done() for reply in sent):
            began, issue = time.monotonic(), ISSUES[len(waits) % len(ISSUES)]
            call("PUT", f"/shops/{other_shop}/deliveries/{issue}", {"copies": 20}, token=driver)
            waits.append(time.monotonic() - began)

    statuses = Counter(reply.result() for reply in sent)
    print(f"{label}: {dict(statuses)}, slowest delivery {max(waits):.2f} s", flush=True)
    saved = Counter(shop for (shop, _), reply in zip(senders, sent) if reply.result() == 201)
    for shop in {shop for shop, _ in senders}:
        assert len(listed(f"/shops/{shop}/bundles")) == saved[shop]
        returned = [item["returned"] for item in listed(f"/shops/{shop}/issues")]
        assert returned == [saved[shop]] * len(ISSUES)
    return set(statuses)


def check_one_seller(bundles):
    shop = new_shop()
    statuses = flood(f"{bundles} from one seller", [(shop, token_of("seller", shop))] * bundles)
    assert statuses in [{201}, {201, 429}]


def check_many_senders():
    shops = [new_shop() for _ in range(30)]
    assert flood("1 from each of 30 sellers", [(s, token_of("seller", s)) for s in shops]) == {201}
    assert flood("30 from the office for one shop", [(new_shop(), TOKEN)] * 30) == {201}


with running():
    add_issues(ISSUES)
    for bundles in [8, 20, 120]:
        check_one_seller(bundles)
    check_many_senders()
