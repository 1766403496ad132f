import random

fn formaldehyde(steps: [List<Int>]) -> Drawing {
  Drawing {
    atoms: [:carbon, :oxygen, :hydrogen, :hydrogen],
    bonds: [Bond { from: 1, to: 2, order: 2 }, Bond { from: 1, to: 3 }, Bond { from: 4, to: 1 }],
    steps,
  }
}

test "a drawing is shown as it was drawn" {
  drawn = formaldehyde([[2], [1, 4], [3]])
  expect of(drawn.to_molecule()) == drawn
}

test "steps have to place each piece exactly once" {
  expect formaldehyde([[1, 2], [3]]).to_molecule() fails :not_placed(4)
  expect formaldehyde([]).to_molecule() fails :not_placed(1)
  expect formaldehyde([[1, 2], [3, 4, 2]]).to_molecule() fails :placed_twice(2)
  expect formaldehyde([[1, 1, 2, 3, 4]]).to_molecule() fails :placed_twice(1)
  expect formaldehyde([[1, 2, 3, 4, 5]]).to_molecule() fails :no_such_atom(5)
  expect formaldehyde([[1, 2], [], [3, 4]]).to_molecule() fails :empty_step(2)
}

test "a bond is made in the step that places its later atom" {
  expect instructions(formaldehyde([[2], [4], [1], [3]]).to_molecule()) == [
    "Step 1: Take oxygen O2.",
    "Step 2: Take hydrogen H4.",
    "Step 3: Take carbon C1. Connect C1 to O2 (double), H4 to C1.",
    "Step 4: Take hydrogen H3. Connect C1 to H3.",
  ]
}

test "steps are accepted exactly when they share the atoms out" {
  // This tries every way to put three or four numbers in two steps.
  numbers = List.filled_by(each(3..=4), _ => each(1..=5))
  split = each(0..=numbers.size)
  drawn = formaldehyde([copy numbers[..split], copy numbers[split..]])
  if numbers.sorted() == [1, 2, 3, 4] and 0 < split < 4 {
    expect of(drawn.to_molecule()).steps == drawn.steps.map(step => step.sorted())
  } else {
    expect drawn.to_molecule() fails _
  }
}

// A row of bonded atoms, which are shared out among the steps at random.
fn random_row(edit rng: random.Rng, size: Size) -> Drawing {
  var numbers = List.filled_by(size, at => at + 1)
  rng.shuffle(edit numbers)

  var steps = List.filled(1 + rng.below(size), List<Int>())
  for at, atom in numbers {
    steps[if at < steps.size { at } else { rng.below(steps.size) }].push(atom)
  }

  rng.shuffle(edit numbers)
  Drawing {
    atoms: List.filled_by(size, _ => [Piece.sulfur_6, :carbon, :nitrogen_4][rng.below(3)]),
    bonds: List.filled_by(size - 1, at => Bond { from: numbers[at], to: numbers[at + 1] }),
    steps,
  }
}

// Reads the atom's number from the end of a phrase such as "carbon C12".
fn number_in(phrase: Str) -> Int {
  last_word = phrase.cut_last(' ').1 else phrase
  last_word.bytes.filter(byte => byte.is_digit()).to_int() else panic("the phrase names an atom")
}

type RowSize = Int where 1 <= it <= 150

test "a pupil who follows the instructions builds what was drawn" (seed: u64, size: RowSize) {
  var rng = random.new(seed)
  drawn = random_row(edit rng, size)
  var steps = List<List<Int>>(), in_hand = Set<Int>(), made = List<(Int, Int)>()
  for at, text in instructions(drawn.to_molecule()) {
    (takes, connects) = text.trim_prefix("Step {at + 1}: Take ").cut_text(" Connect ")
    phrases = takes.split_text(", ").list()
    expect phrases.all(phrase => phrase.starts_with("{drawn.atoms[number_in(phrase) - 1]} "))
    steps.push(phrases.map(phrase => number_in(phrase)))
    in_hand.extend(steps[at])

    for phrase in (connects else continue).split_text(", ") {
      [from, to] =
        phrase.split_text(" to ").map(end => number_in(end)) else panic("it has two ends")
      expect in_hand.has(from) and in_hand.has(to)
      made.push((from, to))
    }
  }

  expect steps == drawn.steps.map(step => step.sorted())
  expect made.sorted() == drawn.bonds.map(bond => (bond.from, bond.to)).sorted()
}
