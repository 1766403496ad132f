#!/usr/bin/env python3
"""Sends the built server the largest cards and lessons that it allows, and prints how long each takes."""
from client import add_card, add_kit, add_published, call, edit, entry, every_piece, kit_body, lesson_body, server
from drawings import chain, cut, join, one_of_each, swap

MAX_ATOMS, MAX_CARDS, MAX_COPIES, MAX_STAGES, PAGE = 2000, 100, 1000, 100, 100


def largest_cards():
    add_card(chain("carbon", MAX_ATOMS + 1), 400)
    dense = add_card(chain("sulfur_6", MAX_ATOMS, reach=3), label="draw the most atoms, bonds and steps")
    assert call("GET", f"/cards/{dense['id']}", label="read that card") == dense
    edit(dense, chain("sulfur_6", MAX_ATOMS, reach=3), label="redraw it")
    call("DELETE", f"/cards/{dense['id']}", status=204, label="delete it")

    bare = add_card(chain("sulfur_6", MAX_ATOMS))
    refusal = add_card(join(bare, 1, bare, 1), 422, "refuse the join that adds the most hydrogen")
    assert refusal["code"] == "too_many_atoms"
    rest = add_card(cut(bare, MAX_ATOMS, MAX_ATOMS - 1), label="cut all but one atom away")
    assert rest["pieces"] == {"sulfur_6": 1, "hydrogen": 6}

    half = add_card(chain("carbon", 333))
    alkane = add_card(join(half, 333, half, 1), label="join two cards into one of the most atoms")
    assert alkane["pieces"] == {"carbon": 666, "hydrogen": 1334}
    assert sorted(sum(alkane["molecule"]["steps"], [])) == list(range(1, MAX_ATOMS + 1))


def largest_lessons():
    cards = [add_card(chain("carbon", 10)) for _ in range(MAX_CARDS)]
    stock = {"carbon": 10 * MAX_CARDS * MAX_COPIES}
    kit = add_kit(stock)

    def lesson_of(listed):
        return lesson_body(kit, [entry(card, copies=MAX_COPIES) for card in listed])

    # This is one more than a page, and than the lessons that an edit checks at a time.
    *_, last = [add_published(lesson_of(cards)) for _ in range(PAGE + 1)]

    used = {card["id"] for card in cards}
    listed = call("GET", "/cards", label="count the lessons of a page of cards that they all use")["items"]
    assert len(listed) == PAGE
    assert all(item["lesson_count"] == (PAGE + 1 if item["id"] in used else 0) for item in listed)
    unused = call("GET", "/cards?unused=true", label="find the other cards")["items"]
    assert unused == [item for item in listed if item["id"] not in used]
    page = call("GET", f"/lessons?card={cards[0]['id']}", label="list a page of one card's lessons")
    [item] = call("GET", f"/lessons?card={cards[0]['id']}&after={page['next']}")["items"]
    assert len(page["items"]) == PAGE and item["id"] == last

    call("PUT", f"/kits/{kit}", kit_body(stock), label="edit a kit that all of the lessons use")
    smaller = edit(cards[0], chain("carbon", 9), label="edit a card that they all use")

    # Only the last lesson now has no carbon to spare.
    larger = add_card(chain("carbon", 11))
    call("PUT", f"/lessons/{last}", lesson_of([cards[1], smaller, larger, *cards[3:]]), label="replace a lesson")
    refusal = edit(smaller, chain("carbon", 10), 409, "refuse an edit for the last lesson's sake")
    assert refusal["error"] == f"published lesson {last} would need 1000 more carbon than its kit contains"

    own = call("POST", "/my-kits", kit_body({"carbon": 999_000}), 201)["id"]
    page = call("GET", f"/my-kits/{own}/lessons", label="check a page of lessons against a teacher's kit")
    assert [item["can_build"] for item in page["items"]] == [True] * PAGE
    [item] = call("GET", f"/my-kits/{own}/lessons?after={page['next']}")["items"]
    assert item["lesson"] == last and item["missing"] == {"carbon": 1000}


def largest_stages():
    stock = every_piece()
    recipe = one_of_each(stock)
    cards = [add_card(recipe) for _ in range(MAX_CARDS)]
    kit = add_kit(stock)
    stages = list(range(1, MAX_STAGES + 1))

    def in_turn(listed, **fields):
        """Entries that build each of the cards in a stage of its own."""
        return [entry(card, copies=MAX_COPIES, stage=stage, **fields) for card, stage in zip(listed, stages)]

    standing = lesson_body(kit, in_turn(cards, until=MAX_STAGES))
    reacting = lesson_body(kit, in_turn(cards), reactions=stages[1:])
    *_, last = [add_published(body) for body in [standing] * PAGE + [reacting] * (PAGE + 1)]

    shown = call("PUT", f"/lessons/{last}", {**standing, "reactions": []}, label="replace a lesson of the most stages")
    assert [stage["needs"]["carbon"] for stage in shown["stages"]] == [MAX_COPIES * stage for stage in stages]

    # Only the last lesson has this card, in its last stage.
    odd = add_card(recipe)
    with_odd = in_turn([*cards[:-1], odd])
    replaced = lesson_body(kit, with_odd, reactions=stages[1:])
    call("PUT", f"/lessons/{last}", replaced, label="replace it with one of the most reactions")
    retitled = lesson_body(kit, with_odd, title="A new title")
    assert call("PUT", f"/lessons/{last}", retitled, label="save it without them")["reactions"] == stages[1:]
    assert call("GET", f"/lessons/{last}", label="read that lesson")["needs"]["carbon"] == MAX_COPIES

    one_fewer = {**stock, "carbon": stock["carbon"] - 1}
    call("PUT", f"/kits/{kit}", kit_body(one_fewer), label="edit a kit that all of those lessons use")
    other_sulfur = swap(recipe, "sulfur", "sulfur_4")
    edit(cards[0], other_sulfur, label="swap a piece for another of its element, in a card that they all use")
    no_carbon = swap(recipe, "carbon", "silicon")
    assert edit(cards[1], no_carbon, 409, "refuse an edit that unbalances them")["code"] == "unbalanced"
    refusal = edit(odd, no_carbon, 409)
    assert refusal["error"] == f"stage 100 of published lesson {last} would build 1000 fewer C than it takes apart"

    own = call("POST", "/my-kits", kit_body({**stock, "carbon": MAX_COPIES}), 201)["id"]
    page = call("GET", f"/my-kits/{own}/lessons?card={cards[0]['id']}", label="check a page of them against a teacher's kit")
    assert [item["short_stages"] for item in page["items"]] == [stages[1:]] * PAGE


with server():
    largest_cards()
    largest_lessons()
    largest_stages()
