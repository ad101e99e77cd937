expect read_name(" Single sign-on\u{a0}") == "Single sign-on"
expect ["", " \t", "\u{a0}\u{feff}"].all(typed => read_name(typed) is none)

expect is_same_name("Team", " TEAM ") and is_same_name("Caf\u{e9}", "Cafe\u{301}")
expect not is_same_name("Team", "Teams") and not is_same_name("Cafe", "Caf\u{e9}")
