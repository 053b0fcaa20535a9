// What a build reads, and what it says of the map.
import server/scenarios { read_file_bytes, run_command, write_file }
import ../main { bay, build_bay, printed, refused, with_map, with_tool }

table Blank       | text: Str {
  space           | " "
  tab             | "\t"
  carriage_return | "\r"
  line_feed       | "\n"
}

test "builds a map, and lists its tiles" with scenarios {
  with_tool(() => {
    expect run_command(build_bay)
      == printed("wrote 502 bytes: 12 tiles at zooms 0 to 1, stored as 7 distinct")
    expect run_command("list map") == printed("""
      12 tiles at zooms 0 to 1, stored as 7 distinct
      tile size 16, tolerance 1, limit 65536 bytes
      0/-1/0: 18 bytes, stored as #0
      0/0/0: 136 bytes, stored as #1
      0/-1/1: 18 bytes, stored as #2
      0/0/1: 18 bytes, stored as #3
      1/0/0: 103 bytes, stored as #4
      1/1/0: 58 bytes, stored as #5
      1/-1..1/1: 18 bytes, stored as #6
      1/-1..1/2: 18 bytes, stored as #6
      """)
  })
}

test "a tile that's still over the limit is written, and reported" with scenarios {
  with_tool(() => {
    built = run_command("{build_bay} --limit 30")
    expect built.exit_code == 4
    expect built.stderr
      == "tourtiles: tile 0/0/0 is over the limit of 30 bytes: its shelters and hazards take 40\n"
    expect run_command("list map").stdout.lines().filter(line => line.ends_with("over the limit"))
      == ["0/0/0: 40 bytes, stored as #1, over the limit"]
  })
}

test "each oversized tile is named, even where several share their bytes" with scenarios {
  with_tool(() => {
    flood = `{"id":1,"kind":"hazard","importance":0,"area":[[[-9,-9],[29,-9],[29,-1],[-9,-1]]]}`
    hut = `{"id":2,"kind":"shelter","importance":0,"point":[5,-15]}`
    command = "build - -o map --max-zoom 0 --tile-size 10 --limit 10"
    built = run_command(command, input: "{flood}\n{hut}")
    expect built.exit_code == 4
    expect built.stderr
      == ["0/-1/-1", "0/0..1/-1", "0/2/-1"]
        .map(place => {
          "tourtiles: tile {place} is over the limit of 10 bytes: its shelters and hazards take 18\n"
        })
        .join("")
  })
}

test "reads standard input" with scenarios {
  with_map(1000, () => {
    _ = run_command("build - -o piped --max-zoom 1 --tile-size 16 --limit 1000", input: bay)
    expect read_file_bytes("piped") == read_file_bytes("map")
  })
}

test "a broken name stops the build" with scenarios {
  with_tool(() => {
    sight = `"kind":"sight","importance":1,"point":[1,1],"properties":{"name":`
    whole = `{"id":1,` + sight + `"\ud83d\ude00 \ufffd \\ud800"}}`
    broken = `{"id":2,` + sight + `"a\ud800b"}}`
    expect run_command("build - -o map", input: "{whole}\n{broken}\n")
      == refused(1, "line 2: has half of a surrogate pair")
    expect read_file_bytes("map") is none
  })
}

test "an empty input doesn't wipe out a map" with scenarios {
  with_map(1000, () => {
    before = read_file_bytes("map")
    expect run_command("build - -o map", input: each("", "\n  \n"))
      == refused(1, "the input has no features")
    expect read_file_bytes("map") == before
  })
}

test "no blank input makes a map, from a file or a pipe" (blanks: List<Blank>) with scenarios {
  input = each("", "\u{feff}") + blanks.map(blank => blank.text).join("")
  with_tool(() => {
    write_file("blank", input)
    expect run_command("build {each("blank", "-")} -o map", input: input)
      == refused(1, "the input has no features")
    expect read_file_bytes("map") is none
  })
}
