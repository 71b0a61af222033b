// Mistakes in a spec, or in the codes that a crew typed.
import server/scenarios { CommandResult }
import ../main { run_rows, run_text }
import ../samples { sample_csv, sample_spec }
import ./expected { refusal }

test "a survey with problems gives no map" with scenarios {
  stderr = """
    locator: row 3: unknown code "LE"
    locator: row 4: unknown code "FIN"
    locator: 2 problems, so no map was written

    """
  expect run_text(sample_csv(["EL ST", "LE", "EL FIN"]), sample_spec)
    == CommandResult { exit_code: 1, stderr }
}

test "an unreadable start isn't also reported at the rows that follow it" with scenarios {
  stderr = "locator: row 2: unknown code \"TS\"\nlocator: 1 problem, so no map was written\n"
  expect run_text(sample_csv(["EL TS", "EL", "SV BR:EL"]), sample_spec)
    == CommandResult { exit_code: 1, stderr }
}

test "no code takes precedence over another" with scenarios {
  rows = ["id,lon,lat,code", "1,-1.259,51.752,D ST", "2,-1.258,51.752,D12"]
  expect run_rows(rows, codes: "line D drain\nstart ST\ndepth D1 m\n")
    == refusal([`row 3: ambiguous code "D12": it could be a cable (drain) or a depth`])
}

test "a spec's comments and blank lines count toward the line of its mistake" with scenarios {
  codes = "line EL electric\nstart ST\n\n# depths\ndepth D m\ndepth F ft\n"
  stderr = "locator: code spec: line 6: depths are already in m\n"
  expect run_rows(["id,lon,lat,code", "1,-1.259,51.752,EL ST"], codes)
    == CommandResult { exit_code: 2, stderr }
}

test "two fuel oils that differ by a # number aren't mapped as one" with scenarios {
  codes = "line A fuel oil #2\nline B fuel oil #6\nstart ST\nbranch BR:\n"
  input = "id,lon,lat,code\n1,-1.258,51.752,A ST\n2,-1.257,51.752,B BR:A\n"
  stderr = "locator: code spec: line 1: a # before a digit could be part of the name or begin a "
    + "comment, so leave it out of a name, or put a space after it for a comment\n"
  expect run_text(input, codes) == CommandResult { exit_code: 2, stderr }
}
