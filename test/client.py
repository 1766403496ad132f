"""Starts the built server and calls it, for the scripts in this folder."""
import contextlib
import json
import os
import subprocess
import time
import urllib.error
import urllib.request
import uuid

TOKEN = "the-admin-token-for-this-script"


def call(method, path, body=None, status=200, label=None, token=TOKEN):
    request = urllib.request.Request(
        os.environ["URL"] + path,
        method=method,
        data=None if body is None else json.dumps(body, indent=2).encode(),
        headers={"authorization": f"Bearer {token}", "content-type": "application/json"},
    )
    start = time.monotonic()
    try:
        reply = urllib.request.urlopen(request, timeout=60)
    except urllib.error.HTTPError as refusal:
        reply = refusal
    text = reply.read()
    assert reply.status == status, (method, path, reply.status, text[:300])
    if label:
        print(f"{time.monotonic() - start:6.2f} s  {label}")
    return json.loads(text) if text else None


def wait_until_up():
    for _ in range(600):
        try:
            return urllib.request.urlopen(os.environ["URL"] + "/healthz", timeout=5)
        except OSError:
            time.sleep(0.1)
    raise SystemExit("the server didn't start")


@contextlib.contextmanager
def server():
    """Runs the server on a schema of its own, which to it is a new database."""
    schema, url = f"run_{uuid.uuid4().hex}", os.environ["DATABASE_URL"]
    subprocess.run(["psql", "-Xq", "-c", f"create schema {schema}", url], check=True)
    settings = {"ADMIN_TOKEN": TOKEN, "DATABASE_URL": f"{url}{'&' if '?' in url else '?'}schema={schema}"}
    with open("server.log", "a") as log:
        process = subprocess.Popen([os.environ["PROGRAM"]], env={**os.environ, **settings}, stderr=log)
        try:
            wait_until_up()
            yield
        finally:
            process.terminate()
            process.wait()


def add_card(recipe, status=201, label=None):
    return call("POST", "/cards", {"name": "A card", "molecule": recipe}, status, label)


def edit(card, recipe, status=200, label=None):
    return call("PATCH", f"/cards/{card['id']}", {"revision": card["revision"], "molecule": recipe}, status, label)


def every_piece(**counts):
    """The most that a kit may have of every piece, apart from those that are given a count."""
    return {**{listing["piece"]: 1_000_000 for listing in call("GET", "/pieces")}, **counts}


def kit_body(pieces):
    return {"name": "A kit", "pieces": pieces}


def add_kit(pieces):
    return call("POST", "/kits", kit_body(pieces), 201)["id"]


def entry(card, **fields):
    return {"card": card["id"], **fields}


def lesson_body(kit, entries, **fields):
    return {"title": "A lesson", "kit": kit, "cards": entries, **fields}


def add_published(body):
    lesson = call("POST", "/lessons", body, 201)["id"]
    call("POST", f"/lessons/{lesson}/publish")
    return lesson
