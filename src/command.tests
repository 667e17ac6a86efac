expect parse("  Join   Oak2 ") == :join("oak2")
expect parse("join") fails Refused { .. }
expect parse("join two words") fails Refused { .. }
expect parse("join bell\u{7}") fails Refused { .. }
expect parse("quit now") fails Refused { .. }
expect parse("reach C10") == :ask(:ways_to(Square { column: 2, row: 9 }))
expect parse("reach z9") fails Refused { reason: "the squares run from a1 to k11" }
