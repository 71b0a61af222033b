// Compares the command's answers with the model's, on generated surveys.
import server/scenarios { CommandResult }
import ../main { run_text }
import ../model { Paste, Shot, Slip, Stray, Survey }
import ./expected { refusal }

fn run_on(generated: Survey, slips: [Slip] = [], strays: [Stray] = []) -> CommandResult {
  run_text(generated.csv(slips, strays), generated.paperwork.spec_text())
}

// Returns the row that each problem is reported at.
fn reported_rows(stderr: Str) -> List<Int> {
  stderr.lines().filter_map(line => (try line.strip_prefix("locator: row ")).cut(':').0.to_int())
}

fn expect_modeled_answer(generated: Survey, slips: [Slip] = []) {
  run = run_on(generated, slips)
  complaints = generated.expected_complaints(slips)
  refused = generated.refused_rows()
  if not complaints.is_empty() {
    expect run == refusal(complaints)
  } else if refused.is_empty() {
    expect run == CommandResult { stdout: generated.expected_map() }
  } else {
    expect run.exit_code == 1 and run.stdout == ""
    expect reported_rows(run.stderr) == refused
    expect run.stderr.lines().size == refused.size + 1
  }
}

test "the map of a generated walk matches the model" (attempt: Survey) with scenarios {
  valid = attempt.mended()
  expect run_on(valid) == CommandResult { stdout: valid.expected_map() }
}

test "a spec needn't define any object" (attempt: Survey) with scenarios {
  valid = attempt.without_objects().mended()
  codes = valid.paperwork.spec_text(defines_objects: false)
  expect run_text(valid.csv([]), codes) == CommandResult { stdout: valid.expected_map() }
}

test "a spec needn't define a poor fix" (attempt: Survey) with scenarios {
  valid = attempt.without_poor_fixes().mended()
  codes = valid.paperwork.spec_text(defines_poor: false)
  expect run_text(valid.csv([]), codes) == CommandResult { stdout: valid.expected_map() }
}

test "poor fixes and losses along one cable match the model" (attempt: Survey) with scenarios {
  valid = attempt.along_one_cable().mended()
  expect run_on(valid) == CommandResult { stdout: valid.expected_map() }
}

test "just the rows that the model refuses are reported, and give no map" (
  attempt: Survey,
  unchecked: List<Shot>,
) with scenarios {
  var generated = attempt.mended()
  generated.walk.extend(unchecked)
  expect_modeled_answer(generated.undamaged())
}

test "each unknown or ambiguous word is reported with its row, and gives no map" (
  attempt: Survey,
  last: Shot,
  slip: Slip,
  more: List<Slip>,
) with scenarios {
  generated = Survey { ..attempt, walk: attempt.walk + [last] }.mended()
  slips = [slip] + more
  expect run_on(generated, slips) == refusal(generated.expected_complaints(slips))
}

test "each damaged row is reported, along with bad words and before starts and branches" (
  attempt: Survey,
  last: Shot,
  slips: List<Slip>,
) with scenarios {
  generated = Survey { ..attempt, walk: attempt.walk + [last] }
  expect_modeled_answer(generated, slips)
}

test "a row that's pasted again is refused just when it's the same point" (
  attempt: Survey,
  last: Shot,
  pastes: List<Paste>,
  slip: Slip?,
) with scenarios {
  var generated = Survey { ..attempt, walk: attempt.walk + [last] }.mended()
  for paste in pastes { generated.paste(paste) }
  slips: List<Slip> = if slip is some(typed) { [typed] } else { [] }
  expect_modeled_answer(generated, slips)
}

test "stray quotes give no map, even where they pair up around other rows" (
  attempt: Survey,
  last: Shot,
  pair: [Stray; 2],
  more: List<Stray>,
) with scenarios {
  generated = Survey { ..attempt, walk: attempt.walk + [last] }.mended()
  run = run_on(generated, strays: more + [pair[0], pair[1]])
  expect run.exit_code == 1 and run.stdout == ""
}
