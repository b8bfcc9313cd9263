# Prints the examples that README.md has under a heading, which is given by `-v heading=...`.
/^#/ { is_under = ($0 == heading) }
/^```$/ { is_inside = 0 }
is_inside { print; is_found = 1 }
is_under && /^```stet$/ { is_inside = 1 }
END { exit !is_found }
