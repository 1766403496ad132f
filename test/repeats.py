#!/usr/bin/env python3
"""Edits cards that lessons list many times, on the built server, and fails if that's slow.

How Postgres runs its checks depends on what else is stored, so each case starts on a new database.
"""
import contextlib
import time
from concurrent.futures import ThreadPoolExecutor

from client import add_card, add_kit, add_published, call, edit, entry, every_piece, kit_body, lesson_body, server
from drawings import hydride, one_of_each, swap

STAGES = list(range(1, 101))


def rebuilding(kit, card, stages=STAGES, reactions=()):
    """A lesson that builds the card again in each of the stages."""
    return lesson_body(kit, [entry(card, stage=stage) for stage in stages], reactions=reactions)


@contextlib.contextmanager
def methane_lessons(**counts):
    """Starts a server with a kit, and 1,000 lessons of one methane card each."""
    with server():
        kit = add_kit(every_piece(**counts))
        for _ in range(1000):
            add_published(rebuilding(kit, add_card(hydride("carbon", 4)), stages=[1]))
        yield kit


def pieces_in(kit):
    return call("GET", f"/kits/{kit}")["pieces"]


def time_allowed(kit):
    """Two seconds, or more if the machine is slow to edit the kit, which reaches every lesson."""
    stock = pieces_in(kit)
    start = time.monotonic()
    call("PUT", f"/kits/{kit}", kit_body({**stock, "iodine": stock["iodine"] - 1}))
    return max(2, 3 * (time.monotonic() - start))


@contextlib.contextmanager
def within(seconds):
    start = time.monotonic()
    yield
    took = time.monotonic() - start
    assert took <= seconds, f"that took {took:.1f} s, and may take {seconds:.1f} s"


def add_x(kit, reactions=()):
    """Returns a card of every piece, its drawing with sulfur_4 for sulfur, and 100 lessons that list it 100 times."""
    recipe = one_of_each(pieces_in(kit))
    card = add_card(recipe)
    lessons = [add_published(rebuilding(kit, card, reactions=reactions)) for _ in range(100)]
    return card, swap(recipe, "sulfur", "sulfur_4"), lessons


def an_edit_is_saved(kit, reactions):
    card, swapped, lessons = add_x(kit, reactions)
    author = call("POST", "/accounts", {"name": "Bo", "role": "author"}, 201)["id"]
    token = call("POST", f"/accounts/{author}/token", status=201)["token"]
    draft = lesson_body(kit, [entry(add_card(hydride("carbon", 4)))], title="A draft")

    # Another author adds a draft while the edit is under way.
    with within(time_allowed(kit)), ThreadPoolExecutor() as pool:
        edited = pool.submit(edit, card, swapped, label=f"edit a card in lessons of {len(reactions)} reactions")
        time.sleep(0.3)
        call("POST", "/lessons", draft, 201, "add a draft meanwhile", token)
        assert edited.result()["revision"] == 2

    for lesson in lessons:
        needs = call("GET", f"/lessons/{lesson}")["needs"]
        assert needs["sulfur_4"] == 2 and "sulfur" not in needs


def an_edit_is_refused(kit):
    card, swapped, _ = add_x(kit)
    with within(time_allowed(kit)):
        assert edit(card, swapped, 409, "refuse an edit that the kit is too small for")["code"] == "kit_too_small"
    assert call("GET", f"/cards/{card['id']}")["revision"] == 1


def water_is_redrawn(kit):
    water = add_card(hydride("oxygen", 2))
    lessons = [add_published(rebuilding(kit, water)) for _ in range(200)]
    with within(time_allowed(kit)):
        edit(water, hydride("sulfur", 2), label="redraw water as H2S")
    for lesson in lessons:
        assert call("GET", f"/lessons/{lesson}")["needs"] == {"sulfur": 1, "hydrogen": 2}


with methane_lessons() as kit:
    an_edit_is_saved(kit, reactions=[])
    water_is_redrawn(kit)

with methane_lessons() as kit:
    an_edit_is_saved(kit, reactions=STAGES[1:])

with methane_lessons(sulfur_4=1) as kit:
    an_edit_is_refused(kit)

with methane_lessons() as kit:
    water_is_redrawn(kit)
