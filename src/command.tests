expect parse("  Join   Oak2 ") == :join("oak2")
expect parse("join") fails Refused { .. }
expect parse("join two words") fails Refused { .. }
expect parse("join bell\u{7}") fails Refused { .. }
expect parse("ADD Hard") == :add(:hard)
expect parse("remove Hard-1") == :remove("hard-1")
expect parse("remove") fails Refused { .. }
expect parse("quit now") fails Refused { .. }
expect parse("reach C10") == :ask(:ways_to(Square { column: 2, row: 9 }))
expect parse("reach z9") fails Refused { reason: "the squares run from a1 to k11" }
expect parse("take c9") == :make(:go_to(Square { column: 2, row: 8 }))
expect parse("take d") == :make(:set_joints([:point(:down)]))
expect parse("take Left 3 u") == :make(:set_joints([:point(:left), :slide(3), :point(:up)]))
expect parse("take left 4 up") fails Refused { .. }
expect parse("take") fails Refused { .. }
expect parse("fit S hinge 4 G") == :make(:fit([:slider, :hinge, :rod4, :gripper]))
expect parse("plan rod2 g") == :ask(:plan([:rod2, :gripper]))
expect parse("fit") fails Refused { .. }
expect parse("fit 5 g") fails Refused { .. }
expect parse("  SAY   Good  GAME!  ") == :say("Good  GAME!")
expect parse("say say") == :say("say")
expect parse("say  {"x".repeat(200)}  ") == :say("x".repeat(200))
expect parse("sayonara") fails Refused { reason: "that isn't a command. Type help for a list" }

test "a message may have just the characters from a space to ~, wherever they are" {
  for code in 0..=255 {
    char = Char(u8(code))
    for text in ["{char}ab", "a{char}b", "ab{char}"] {
      if 32 <= code <= 126 {
        expect parse("say {text}") == :say(text.trim())
      } else {
        expect parse("say {text}") fails Refused { .. }
      }
    }
  }
}

test "no line makes the reader panic" (verb: u8, rest: Text) {
  verbs = ["", "join ", "reach ", "take ", "take up ", "plan ", "fit ", "add ", "remove ", "say "]
  _ = parse("{verbs[verb % verbs.size]}{rest}") catch _ { return }
}
