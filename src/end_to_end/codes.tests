// Mistakes in a spec, or in the codes that a crew typed.
import server/scenarios { CommandResult }
import ../main { run_text }
import ../samples { sample_csv, sample_spec }

test "a survey with problems gives no map" with scenarios {
  stderr = """
    locator: row 3: unknown code "LE"
    locator: row 4: unknown code "FIN"
    locator: 2 problems, so no map was written

    """
  expect run_text(sample_csv(["EL ST", "LE", "EL FIN"]), sample_spec)
    == CommandResult { exit_code: 1, stderr }
}

test "an unreadable start isn't also reported at the rows that follow it" with scenarios {
  stderr = "locator: row 2: unknown code \"TS\"\nlocator: 1 problem, so no map was written\n"
  expect run_text(sample_csv(["EL TS", "EL", "SV BR:EL"]), sample_spec)
    == CommandResult { exit_code: 1, stderr }
}

test "two fuel oils that differ by a # number aren't mapped as one" with scenarios {
  codes = "line A fuel oil #2\nline B fuel oil #6\nstart ST\nbranch BR:\n"
  input = "id,lon,lat,code\n1,-1.258,51.752,A ST\n2,-1.257,51.752,B BR:A\n"
  stderr = "locator: code spec: line 1: a # before a digit could be part of the name or begin a "
    + "comment, so leave it out of a name, or put a space after it for a comment\n"
  expect run_text(input, codes) == CommandResult { exit_code: 2, stderr }
}
