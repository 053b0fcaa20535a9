// Which files a build replaces, and which it leaves as they were.
import file_details
import server/scenarios {
  check_all_or_nothing, check_concurrent, read_file, read_file_bytes, run_command, write_file,
}
import ../main {
  bay, build_bay, build_park, is_the_input, not_a_map, park, printed, refused, with_map, with_tool,
}

table Concurrent | arguments: Str {
  build_fine     | "build bay -o map --tile-size 16"
  build_coarse   | "build bay -o map"
  list           | "list map"
}

test "a refused build leaves the files as they were" with scenarios {
  with_map(1000, () => {
    before = read_file_bytes("map")
    expect run_command("build - -o map", input: "\nroad")
      == refused(1, "line 2: must be JSON, but has a syntax error at byte 0")
    expect run_command("build none -o map") == refused(2, `"none": no such file or folder`)
    expect run_command("build bay -o map --max-zoom 31").exit_code == 2
    expect run_command("build bay -o ./bay").exit_code == 2
    expect run_command("build bay -o none/map").exit_code == 3
    expect read_file_bytes("map") == before
    expect read_file("bay") == bay.utf8()
  })
}

test "features that come by standard input aren't written over" with scenarios {
  with_tool(() => {
    expect run_command("build - -o bay", input: bay) == refused(2, is_the_input)
    expect read_file("bay") == bay.utf8()
  })
}

test "features aren't written over by a map of some of them, or of others" with scenarios {
  with_tool(() => {
    expect run_command("build - -o park", input: park.lines()[0]) == refused(2, not_a_map)
    expect run_command("build bay -o park") == refused(2, not_a_map)
    expect read_file("park") == park.utf8()
  })
}

test "a file is replaced just if it's empty or begins as a map does" (rest: List<u8>)
    with scenarios {
  held = concat([each("", "TOURMAP", "TOURMAP1", "TOURMAP2", "tourmap1", " TOURMAP1"), rest])
  with_tool(() => {
    write_file("out", held)
    built = run_command("build bay -o out")
    if held.is_empty() or held.starts_with("TOURMAP1") {
      expect built == run_command("build bay -o new")
      expect read_file_bytes("out") == read_file_bytes("new")
    } else {
      expect built == refused(2, not_a_map)
      expect read_file_bytes("out") == held
    }
  })
}

test "a damaged map or an empty file is rebuilt" with scenarios {
  with_tool(() => {
    write_file("map", each("TOURMAP1 and then damage", "TOURMAP1", ""))
    expect run_command(build_park)
      == printed("wrote 153 bytes: 2 tiles at zooms 0 to 0, stored as 2 distinct")
  })
}

test "an --out that isn't a map is refused before any complaint about the features" with scenarios {
  (source, input) = each(("-", "road"), ("-", ""), ("none", ""), (".", ""))
  with_tool(() => {
    expect run_command("build {source} -o park", input: input) == refused(2, not_a_map)
    expect run_command("build park -o park") == refused(2, is_the_input)
  })
}

test "a file that appears while the features are awaited isn't written over" with scenarios {
  with_tool(() => {
    building = scenarios.start_command("build - -o out")
    building.type_bytes(bay)
    scenarios.wait(1s)
    write_file("out", "notes")
    building.close_input()
    expect building.wait_for_exit(1m) == 2
    expect read_file("out") == "notes"
  })
}

test "an --out that can be written but not read is left alone" with scenarios {
  with_tool(() => {
    held = each("notes", "TOURMAP1")
    write_file("out", held)
    scenarios.main_host().run_function(() => file_details.chmod("out", 0o200))
    expect run_command("build {each("bay", "-")} -o out", input: "road")
      == refused(3, `"out": access is denied`)
    expect read_file("out") == held
  })
}

test "whatever fails, the map is the old one or the new one" with scenarios {
  with_map(100, () => check_all_or_nothing(build_bay))
}

test "two commands at once act as if one ran after the other" (
  first: Concurrent,
  second: Concurrent,
) with scenarios {
  with_map(100, () => check_concurrent(first.arguments, second.arguments))
}
