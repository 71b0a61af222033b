// Runs the real main on a simulated machine. The tests here are of its files, streams and exit
// codes. Those of its maps and refusals are in end_to_end/, with a file for each subject.
import server/scenarios {
  CommandResult, check_all_or_nothing, read_file, run_command, start_command, write_file,
}
import ./end_to_end/expected { refusal }
import ./samples { sample_csv, sample_spec }

pub const site_spec = """
  line EL electric
  line SV electric
  line GAS gas
  line TEL telecom
  start ST
  end END
  branch BR:
  lost LS
  depth D m
  asset MH manhole
  asset VLV stop valve # on a pipe
  mark CP control point
  poor PF
  """

pub fn with_tool(scene: fn()) {
  files = [("codes", sample_spec), ("points", "lon,lat,code\n1,2,EL ST\n")]
  scenarios.run(main, autostart: false, files: files.map(x => (x.0, x.1.bytes)), scene)
}

// Runs the command on a new machine, with the points on its standard input.
pub fn run_text(input: Str, codes: Str = site_spec) -> CommandResult {
  var run = CommandResult {}
  with_tool(() => {
    write_file("codes", codes)
    run = run_command("codes", input)
  })

  run
}

pub fn run_rows(rows: [Str], codes: Str = site_spec) -> CommandResult {
  run_text(rows.join("\n") + "\n", codes)
}

fn overwrite_refusal() -> CommandResult {
  CommandResult { exit_code: 2, stderr: "locator: --out would overwrite an input\n" }
}

test "text that isn't UTF-8 is reported with its line" with scenarios {
  stderr = "locator: line 2: the text isn't UTF-8\nlocator: 1 problem, so no map was written\n"
  with_tool(() => {
    write_file("latin1", concat(["lon,lat,code\n1,2,", [0xe9], "\n"]))
    expect run_command("codes latin1") == CommandResult { exit_code: 1, stderr }
  })
}

test "a missing file or a bad spec exits with 2" with scenarios {
  with_tool(() => {
    expect run_command("codes x")
      == CommandResult { exit_code: 2, stderr: "locator: \"x\": no such file or folder\n" }
    write_file("bad", "start")
    expect run_command("bad points")
      == CommandResult { exit_code: 2, stderr: "locator: code spec: line 1: expected start CODE\n" }
  })
}

test "a reader that goes away ends the tool with 141" with scenarios {
  with_tool(() => {
    process = start_command("codes points")
    process.close_output()
    expect process.wait_for_exit(1m) == 141
  })
}

test "--out saves what would be printed, and a bad survey leaves it alone" with scenarios {
  with_tool(() => {
    printed = run_command("codes points").stdout
    expect run_command("codes points -o map") == CommandResult {}
    expect read_file("map") == printed
    expect run_command("codes -o map", input: sample_csv(["EL"])).exit_code == 1
    expect read_file("map") == printed
  })
}

test "--out can't be an input" with scenarios {
  input = each("codes", "./points")
  with_tool(() => {
    expect run_command("codes points --out {input}") == overwrite_refusal()
  })
}

test "--out can't be the file that the points were piped from" with scenarios {
  input = "id,lon,lat,code\n1,-1.258,51.752,EL ST\n2,-1.257,51.752,EL END\n"
  with_tool(() => {
    write_file("site.codes", site_spec)
    write_file("p.csv", input)
    expect run_command("site.codes --out p.csv", input) == overwrite_refusal()
    expect read_file("p.csv") == input
  })
}

test "--out can't be a copy of an input, but may differ from one by a byte" with scenarios {
  (command, original) = (each("codes points -o out", "codes -o out"), each("codes", "points"))
  with_tool(() => {
    input = read_file("points") else panic("with_tool wrote it")
    text = read_file(original) else panic("with_tool wrote it")
    write_file("out", text)
    expect run_command(command, input) == overwrite_refusal()
    expect read_file("out") == text

    map = run_command("codes points").stdout
    others: List<Text> = ["", text[..text.size - 1], text[..text.size - 1] + "?", text + "\n"]
    for other in others {
      write_file("out", other)
      expect run_command(command, input) == CommandResult {}
      expect read_file("out") == map
    }
  })
}

test "an empty --out isn't a copy of an empty input" with scenarios {
  with_tool(() => {
    write_file("out", "")
    expect run_command("codes -o out") == refusal(["row 1: there is no header row"])
  })
}

test "--out can't be an input, even one that's empty or can't be read as text" with scenarios {
  with_tool(() => {
    write_file("empty", "")
    expect run_command("codes empty -o empty") == overwrite_refusal()
    write_file("latin1", [0xe9])
    expect run_command("latin1 points -o latin1") == overwrite_refusal()
  })
}

test "a spec that isn't UTF-8 is reported as that, even if --out is a copy of it" with scenarios {
  with_tool(() => {
    write_file("latin1", [0xe9])
    write_file("out", [0xe9])
    expect run_command("latin1 points -o out")
      == CommandResult { exit_code: 2, stderr: "locator: \"latin1\": it isn't UTF-8 text\n" }
  })
}

test "a map that can't be saved exits with 3" with scenarios {
  with_tool(() => {
    expect run_command("codes points -o missing/map").exit_code == 3
  })
}

test "whatever fails, the saved map is the old one or the whole new one" with scenarios {
  with_tool(() => {
    write_file("map", "the old map")
    check_all_or_nothing("codes points -o map")
  })
}
