# Prints the examples that README.md has under a heading, which is given by `-v heading=...`.
# They're the blocks of Stet, unless `-v language=...` names another kind.
BEGIN { if (language == "") language = "stet" }
/^#/ { is_under = ($0 == heading) }
/^```$/ { is_inside = 0 }
is_inside { print; is_found = 1 }
is_under && $0 == "```" language { is_inside = 1 }
END { exit !is_found }
