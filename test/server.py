"""What the scripts share: two copies of the built server, on one database."""
import json
import os
import subprocess
import time
import urllib.error
import urllib.request
from contextlib import contextmanager
from decimal import Decimal
from pathlib import Path

TOKEN = "a token that only this test uses"
PORTS = [int(os.environ["PORT"]), int(os.environ["PORT"]) + 1]


def call(method, path, body=None, server=0, token=TOKEN):
    """Returns the reply's JSON. Any status but a 2xx raises an HTTPError."""
    request = urllib.request.Request(
        f"http://127.0.0.1:{PORTS[server]}{path}",
        method=method,
        data=None if body is None else json.dumps(body).encode(),
        headers={"authorization": f"Bearer {token}", "content-type": "application/json"},
    )
    with urllib.request.urlopen(request, timeout=120) as reply:
        return json.loads(reply.read() or "null", parse_float=Decimal)


def listed(path):
    items, after = [], ""
    while after is not None:
        page = call("GET", f"{path}?after={after}")
        items, after = items + page["items"], page.get("next")
    return items


def new_shop(name="Kiosk", starting_copies=20):
    return call("POST", "/shops", {"name": name, "starting_copies": starting_copies})["id"]


def add_issues(issues, price=0.80):
    """An issue that's there already is left as it is, so long as it has that price."""
    for issue in issues:
        call("PUT", f"/issues/{issue}", {"price": price})


def plan(day):
    """Returns each shop's copies in that day's plan, by the shop's id."""
    items = listed(f"/delivery-plans/{day}")
    copies = {item["shop_id"]: item["copies"] for item in items}
    assert len(copies) == len(items)
    return copies


def wait_until_up(server):
    for _ in range(300):
        try:
            return call("GET", "/shops", server=server)
        except urllib.error.URLError:
            time.sleep(0.1)
    raise SystemExit("the server didn't start")


@contextmanager
def running():
    """Runs both servers. Their log has a line for each request, so it's shown only on a failure."""
    log = Path("servers.log")  # A script starts in an empty folder of its own.
    with log.open("a") as output:
        servers = [
            subprocess.Popen(
                [os.environ["PROGRAM"]],
                env={**os.environ, "PORT": str(port), "ADMIN_TOKEN": TOKEN},
                stdout=output,
                stderr=output,
            )
            for port in PORTS
        ]
    try:
        wait_until_up(0)
        wait_until_up(1)
        yield
    except BaseException:
        print(log.read_text(), end="", flush=True)
        raise
    finally:
        for process in servers:
            process.terminate()
            process.wait()
