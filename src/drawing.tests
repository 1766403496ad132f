fn formaldehyde(steps: [List<Int>]) -> Drawing {
  Drawing {
    atoms: [:carbon, :oxygen, :hydrogen, :hydrogen],
    bonds: [Bond { from: 1, to: 2, order: 2 }, Bond { from: 1, to: 3 }, Bond { from: 4, to: 1 }],
    steps,
  }
}

test "a drawing is shown as it was drawn" {
  drawn = formaldehyde([[2], [1, 4], [3]])
  expect of(drawn.to_molecule()) == drawn
}

test "steps have to place each piece exactly once" {
  expect formaldehyde([[1, 2], [3]]).to_molecule() fails :not_placed(4)
  expect formaldehyde([]).to_molecule() fails :not_placed(1)
  expect formaldehyde([[1, 2], [3, 4, 2]]).to_molecule() fails :placed_twice(2)
  expect formaldehyde([[1, 1, 2, 3, 4]]).to_molecule() fails :placed_twice(1)
  expect formaldehyde([[1, 2, 3, 4, 5]]).to_molecule() fails :no_such_atom(5)
  expect formaldehyde([[1, 2], [], [3, 4]]).to_molecule() fails :empty_step(2)
}

test "a bond is made in the step that places its later atom" {
  expect instructions(formaldehyde([[2], [4], [1], [3]]).to_molecule()) == [
    "Step 1: Take oxygen O2.",
    "Step 2: Take hydrogen H4.",
    "Step 3: Take carbon C1. Connect C1 to O2 (double), H4 to C1.",
    "Step 4: Take hydrogen H3. Connect C1 to H3.",
  ]
}

test "steps are accepted exactly when they share the atoms out" {
  // This tries every way to put three or four numbers in two steps.
  numbers = List.filled_by(each(3..=4), _ => each(1..=5))
  split = each(0..=numbers.size)
  drawn = formaldehyde([copy numbers[..split], copy numbers[split..]])
  if numbers.sorted() == [1, 2, 3, 4] and 0 < split < 4 {
    expect of(drawn.to_molecule()).steps == drawn.steps.map(step => step.sorted())
  } else {
    expect drawn.to_molecule() fails _
  }
}
