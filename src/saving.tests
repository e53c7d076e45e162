// Tests where pictures and folders are saved, and what's left when that fails.
import server/scenarios {
  check_all_or_nothing, read_file_bytes, run_command, start_command, write_file,
}
import ./main { command, has_folder, refusal, sample_plan, saved_map, with_sample }
import ./ppm

test "the picture is never saved over an input" with scenarios {
  with_sample(() => {
    input = each("log", "plan", "doors", "pairings")
    before = read_file_bytes(input)
    expect run_command(command.replace("--out map", "--out ./{input}"))
      == refusal(2, "--out is one of the input files")
    expect read_file_bytes(input) == before
  })
}

test "whatever fails, the picture is the old one or the new one" with scenarios {
  with_sample(() => {
    write_file("map", "yesterday's")
    check_all_or_nothing(command)
  })
}

test "a picture that can't be saved is a failure" with scenarios {
  with_sample(() => {
    expect run_command(command.replace("--out map", "--out gone/map"))
      == refusal(3, "gone/map: no such file or folder")
  })
}

test "a report that can't be printed is a failure" with scenarios {
  with_sample(() => {
    process = start_command(command)
    process.close_output()
    expect process.wait_for_exit(1m) == 3
  })
}

fn sheets_in(folder: Str, out: Str = "map") -> Text {
  "{command.replace("--out map", "--out {out}")} --sheets {folder}"
}

test "missing folders are made, and the day's picture may be in one of them" with scenarios {
  with_sample(() => {
    out = each("day/sheets/all.ppm", "day/all.ppm")
    expect run_command(sheets_in("day/sheets", out)).exit_code == 0
    expect saved_map(out).width == 120 and saved_map("day/sheets/1-V1.ppm").width == 120

    // V2's only read is unplaced.
    expect saved_map("day/sheets/2-V2.ppm") == ppm.decode(sample_plan)
  })
}

test "old sheets are replaced, and other files are left alone" with scenarios {
  with_sample(() => {
    for name in ["1-V1.ppm", "3-V3.ppm"] { write_file("sheets/{name}", "yesterday's") }
    expect run_command(sheets_in("sheets")).exit_code == 0
    expect saved_map("sheets/1-V1.ppm").width == 120
    expect read_file_bytes("sheets/3-V3.ppm") == copy "yesterday's".bytes
  })
}

test "a sheet is never saved over an input, and nothing is saved before that's known"
    with scenarios {
  run_as_written()  // Other tests damage these same files, in a fraction of the time.
  with_sample(() => {
    input = each("log", "plan", "doors", "pairings")
    evidence = read_file_bytes(input) else panic("the sample has that file")
    write_file("day/sheets/2-V2.ppm", evidence)
    arguments =
      sheets_in("./day/sheets/").replace("--{input} {input}", "--{input} day/sheets/2-V2.ppm")
    expect run_command(arguments) == refusal(2, "./day/sheets//2-V2.ppm is one of the input files")
    expect read_file_bytes("day/sheets/2-V2.ppm") == evidence
    expect read_file_bytes(each("map", "day/sheets/1-V1.ppm")) is none
  })
}

test "a sheet is never saved over the day's picture, even before either exists" with scenarios {
  with_sample(() => {
    out = each("./sheets/2-V2.ppm", "sheets/../sheets/2-V2.ppm")
    expect run_command(sheets_in("sheets", out))
      == refusal(2, "sheets/2-V2.ppm is the --out picture")
    expect read_file_bytes(each("sheets/1-V1.ppm", "sheets/2-V2.ppm")) is none
  })
}

test "a refused run makes no folder" with scenarios {
  with_sample(() => {
    expect run_command(sheets_in("sheets", each("plan", "sheets/1-V1.ppm"))).exit_code == 2
    write_file("pairings", each("visitor,escort\nv1,E1\n", "visitor\n"))
    expect run_command(sheets_in("sheets")).exit_code == 1
    expect not has_folder("sheets")
  })
}

test "nothing is printed if the folder can't be made, or a picture can't be saved" with scenarios {
  with_sample(() => {
    write_file("notes.txt", "not a folder\n")
    expect run_command(sheets_in("notes.txt")) == refusal(3, "notes.txt: it isn't a folder")
    expect read_file_bytes("map") is none
    expect run_command(sheets_in("sheets", "gone/map"))
      == refusal(3, "gone/map: no such file or folder")
    write_file("sheets/2-V2.ppm/notes.txt", "in a folder\n")
    expect run_command(sheets_in("sheets")) == refusal(3, "sheets/2-V2.ppm: it's a folder")
  })
}
