// A scene that starts with some everyday cards and one kit. A card's id is named by its formula.
import ../main { with_server }
import ./helpers {
  add_card, add_kit, admin, atom_of, doubled, entry, join, kit, lesson, methane, oxide, row_of,
  water,
}

pub const ch4 = 1
pub const c2h6 = 2
pub const c3h8 = 3
pub const c4h10 = 4
pub const o2 = 5
pub const co2 = 6
pub const h2o = 7
pub const h2 = 8

pub const student_kit = 1

pub fn with_classroom(scene: fn()) {
  with_server(() => {
    for (id, recipe) in [
      (ch4, copy methane),
      (c2h6, doubled(ch4)),
      (c3h8, join(atom_of(ch4, 1), atom_of(c2h6, 1))),
      (c4h10, join(atom_of(ch4, 1), atom_of(c3h8, 1))),
      (o2, oxide("oxygen", 1)),
      (co2, oxide("carbon", 2)),
      (h2o, copy water),
      (h2, row_of(:hydrogen, 2)),
    ] {
      expect add_card(admin(), recipe) == id
    }

    expect add_kit(kit(12, 20, oxygen: 6, name: "Student")) == student_kit
    scene()
  })
}

// A lesson that builds the four alkanes, in a stage each.
pub fn alkanes(methane_until: Int? = none) -> Text {
  lesson(student_kit, [
    entry(ch4, 1, methane_until),
    entry(c2h6, 2),
    entry(c3h8, 3),
    entry(c4h10, 4),
  ])
}
