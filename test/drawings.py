"""The recipes for cards' molecules that the scripts in this folder send."""


def draw(atoms, bonds, steps):
    """Each of the bonds is a pair of atoms' numbers."""
    return {"type": "draw", "atoms": atoms, "bonds": [{"from": a, "to": b, "order": 1} for a, b in bonds], "steps": steps}


def chain(piece, size, reach=1):
    """A row of atoms with a step each, in which each is bonded to the next `reach` atoms."""
    numbers = range(1, size + 1)
    bonds = [(a, b) for a in numbers for b in range(a + 1, min(a + reach, size) + 1)]
    return draw([piece] * size, bonds, [[atom] for atom in numbers])


def hydride(piece, hydrogens):
    numbers = list(range(1, hydrogens + 2))
    return draw([piece] + ["hydrogen"] * hydrogens, [(1, atom) for atom in numbers[1:]], [numbers])


def one_of_each(pieces):
    """A row of five sulfur_6, with each of the other pieces bonded to one of them."""
    atoms = ["sulfur_6"] * 5 + [piece for piece in pieces if piece != "sulfur_6"]
    numbers = list(range(1, len(atoms) + 1))
    return draw(atoms, [(a, a + 1) for a in numbers[:4]] + [(1 + a % 5, a) for a in numbers[5:]], [numbers])


def swap(drawing, old, new):
    """The same drawing, with one piece in place of another."""
    return {**drawing, "atoms": [new if piece == old else piece for piece in drawing["atoms"]]}


def join(first, first_atom, second, second_atom):
    return {
        "type": "join",
        "first": {"card": first["id"], "revision": first["revision"], "atom": first_atom},
        "second": {"card": second["id"], "revision": second["revision"], "atom": second_atom},
    }


def cut(card, keep, remove):
    return {"type": "cut", "card": card["id"], "revision": card["revision"], "keep": keep, "remove": remove}
