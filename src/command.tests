expect parse("  Join   Oak2 ") == :join("oak2")
expect parse("join") fails Unreadable { .. }
expect parse("join two words") fails Unreadable { .. }
expect parse("join bell\u{7}") fails Unreadable { .. }
expect parse("quit now") fails Unreadable { .. }
