// Lessons that build their models in stages.
import json
import ../main
import ./classroom { alkanes, c2h6, c3h8, c4h10, ch4, co2, o2, student_kit, with_classroom }
import ./helpers {
  add_account, add_kit, admin, commits, entry, expect_bad_stages, is_refused, kit, lesson,
  not_stages, of_each_stage, post_lesson, publish,
}

with main

test "entries keep their order, and stand for just their own stage unless they say otherwise" {
  with_classroom(() => {
    entries = [entry(co2, 2, copies: 3), `{"card":1,"until":2}`, `{"card":7}`]
    added = post_lesson(lesson(student_kit, entries))
    expect added.json_at("cards")
      == `[{"card":6,"copies":3,"stage":2,"until":2},{"card":1,"copies":1,"stage":1,"until":2},{"card":7,"copies":1,"stage":1,"until":1}]`
    expect admin().get("/lessons/1").body == added.body
  })
}

test "even a draft is refused an empty stage, or an until that's out of place" {
  with_classroom(() => {
    _ = post_lesson(lesson(student_kit, [entry(ch4, 1)]))
    cases: List<(List<Text>, Text)> = [
      ([entry(ch4, 1), entry(o2, 3)], "stage 2 builds nothing"),
      ([entry(ch4, 1, until: 3), entry(o2, 3)], "stage 2 builds nothing"),
      ([entry(ch4, 2)], "stage 1 builds nothing"),
      ([entry(ch4, 1), entry(o2, 2, until: 1)], "until 1 is before its entry's stage, which is 2"),
      ([entry(ch4, 1, until: 3), entry(o2, 2)], "until 3 is after the last stage, which is 2"),
    ]
    for (entries, words) in cases { expect_bad_stages(lesson(student_kit, entries), words) }
    expect not commits(["update lesson_card set stage = 2"])
  })
}

test "a stage or an until is a whole number from 1 to 100" {
  with_classroom(() => {
    for field in ["stage", "until"] {
      for value in not_stages {
        flawed = json.object().put("card", ch4).raw(field, value).finish()
        expect post_lesson(lesson(student_kit, [flawed])).status() == 400
      }
    }

    most_stages = List.filled_by(100, at => entry(ch4, at + 1))
    expect post_lesson(lesson(student_kit, most_stages)).status() == 201
  })
}

test "models that are built in turn use the same pieces" {
  with_classroom(() => {
    expect post_lesson(alkanes()).json_at("needs") == `{"hydrogen":10,"carbon":4}`
    expect publish(1).status() == 200

    at_once = post_lesson(lesson(student_kit, [entry(ch4), entry(c2h6), entry(c3h8), entry(c4h10)]))
    expect at_once.json_at("needs") == `{"hydrogen":28,"carbon":10}`
    expect at_once.json_at("reactions") == "[]"
    expect at_once.json_at("stages")
      == `[{"stage":1,"take_apart":[],"build":[{"card":1,"copies":1},{"card":2,"copies":1},{"card":3,"copies":1},{"card":4,"copies":1}],"needs":{"hydrogen":28,"carbon":10},"unbalanced":{}}]`
    expect is_refused(publish(2), 409, "kit_too_small")
  })
}

// Returns the `can_build`, `missing` and `short_stages` that a teacher gets for the first lesson.
fn verdict_for(own_kit: Str) -> List<Text> {
  tom = add_account("tom", "teacher")
  page = tom.get("/my-kits/{tom.post("/my-kits", own_kit).int_at("id")}/lessons")
  ["can_build", "missing", "short_stages"].map(field => page.json_at("items.0.{field}"))
}

test "a model that's left standing counts in each stage, and a teacher learns which are short" {
  with_classroom(() => {
    added = post_lesson(alkanes(methane_until: 4))
    expect of_each_stage(added, "stage") == ["1", "2", "3", "4"]
    expect of_each_stage(added, "needs.carbon") == ["1", "3", "4", "5"]
    expect of_each_stage(added, "needs.hydrogen") == ["4", "10", "12", "14"]
    expect of_each_stage(added, "take_apart")
      == ["[]", "[]", `[{"card":2,"copies":1}]`, `[{"card":3,"copies":1}]`]
    expect added.json_at("stages.2.build") == `[{"card":3,"copies":1}]`

    expect publish(1).status() == 200
    expect verdict_for(kit(4, 11)) == ["false", `{"hydrogen":3,"carbon":1}`, "[3,4]"]
    expect verdict_for(kit(5, 14)) == ["true", `{}`, "[]"]
  })
}

test "each piece's need comes from the stage that takes most of it" {
  with_classroom(() => {
    exact = add_kit(kit(3, 8, oxygen: 6))
    added = post_lesson(lesson(exact, [entry(co2, 2, copies: 3), entry(ch4, 1, copies: 2)]))
    expect added.int_at("cards.0.card") == co2 and added.int_at("cards.1.card") == ch4
    expect added.json_at("needs") == `{"hydrogen":8,"carbon":3,"oxygen":6}`
    expect publish(1).status() == 200
    expect is_refused(admin().put("/kits/{exact}", kit(3, 7, oxygen: 6)), 409, "kit_too_small")
    expect verdict_for(kit(3, 7, oxygen: 6)) == ["false", `{"hydrogen":1}`, "[1]"]
    expect of_each_stage(added, "needs") == [`{"hydrogen":8,"carbon":2}`, `{"carbon":3,"oxygen":6}`]

    // The database counts in the same way.
    expect not commits(["update lesson_card set until = 2"])
    expect not commits(["update lesson_card set copies = 4 where stage = 2"])
    expect not commits(["update lesson_card set copies = 3 where stage = 1"])
    expect commits(["update lesson_card set stage = 3 - stage, until = 3 - until"])
  })
}
