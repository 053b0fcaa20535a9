// These tests run the real main on a simulated machine.
import file_details
import server/scenarios {
  CommandResult, check_all_or_nothing, check_concurrent, read_file, read_file_bytes, run_command,
  write_file,
}

const bay: [u8] = embed "../test/bay.jsonl"
const build_bay = "build bay -o map --max-zoom 1 --tile-size 16"
const park: [u8] = embed "../test/park.jsonl"
const build_park = "build park -o map --max-zoom 0 --tile-size 16"

fn with_tool(scene: fn()) {
  scenarios.run(main, autostart: false, files: [("bay", bay), ("park", park)], scene)
}

// Runs the scene after building the bay's map with this size limit.
fn with_map(limit: Int, scene: fn()) {
  with_tool(() => {
    expect run_command("{build_bay} --limit {limit}").exit_code == 0
    scene()
  })
}

fn printed(text: Str) -> CommandResult { CommandResult { stdout: "{text}\n" } }

fn refused(exit_code: u8, message: Str) -> CommandResult {
  CommandResult { exit_code, stderr: "tourtiles: {message}\n" }
}

test "builds a map, and lists its tiles" with scenarios {
  with_tool(() => {
    expect run_command(build_bay)
      == printed("wrote 502 bytes: 12 tiles at zooms 0 to 1, stored as 7 distinct")
    expect run_command("list map") == printed("""
      12 tiles at zooms 0 to 1, stored as 7 distinct
      tile size 16, tolerance 1, limit 65536 bytes
      0/-1/0: 18 bytes, stored as #0
      0/0/0: 136 bytes, stored as #1
      0/-1/1: 18 bytes, stored as #2
      0/0/1: 18 bytes, stored as #3
      1/0/0: 103 bytes, stored as #4
      1/1/0: 58 bytes, stored as #5
      1/-1..1/1: 18 bytes, stored as #6
      1/-1..1/2: 18 bytes, stored as #6
      """)
  })
}

test "a tile that's still over the limit is written, and reported" with scenarios {
  with_tool(() => {
    built = run_command("{build_bay} --limit 30")
    expect built.exit_code == 4
    expect built.stderr
      == "tourtiles: tile 0/0/0 is over the limit of 30 bytes: its shelters and hazards take 40\n"
    expect run_command("list map").stdout.lines().filter(line => line.ends_with("over the limit"))
      == ["0/0/0: 40 bytes, stored as #1, over the limit"]
  })
}

test "each oversized tile is named, even where several share their bytes" with scenarios {
  with_tool(() => {
    flood = `{"id":1,"kind":"hazard","importance":0,"area":[[[-9,-9],[29,-9],[29,-1],[-9,-1]]]}`
    hut = `{"id":2,"kind":"shelter","importance":0,"point":[5,-15]}`
    command = "build - -o map --max-zoom 0 --tile-size 10 --limit 10"
    built = run_command(command, input: "{flood}\n{hut}")
    expect built.exit_code == 4
    expect built.stderr
      == ["0/-1/-1", "0/0..1/-1", "0/2/-1"]
        .map(place => {
          "tourtiles: tile {place} is over the limit of 10 bytes: its shelters and hazards take 18\n"
        })
        .join("")
  })
}

test "a sea's rings share their tiles, and separate seas don't" with scenarios {
  with_tool(() => {
    (west, east) = ("[[0,0],[9,0],[9,9],[0,9]]", "[[9,0],[18,0],[18,9],[9,9]]")
    sea = `"kind":"sea","importance":0,"area"`
    command = "build - -o map --max-zoom 0 --tile-size 9"
    whole = run_command(command, input: "\{\"id\":1,{sea}:[{west},{east}]}")
    split = run_command(command, input: "\{\"id\":1,{sea}:[{west}]}\n\{\"id\":2,{sea}:[{east}]}")
    expect whole.stdout.ends_with("2 tiles at zooms 0 to 0, stored as 1 distinct\n")
    expect split.stdout.ends_with("2 tiles at zooms 0 to 0, stored as 2 distinct\n")
  })
}

test "inspects a tile's pool, properties and steps" with scenarios {
  with_map(1000, () => {
    expect run_command("inspect map 1/1/0") == printed("""
      1/1/0: 58 bytes, stored as #5
      pool: ["name", "Cliff", "Bay Road", "toll", false]
      hazard 6, importance 0
        "name": "Cliff"
        move 12,14
      road 2, importance 7
        "name": "Bay Road"
        "toll": false
        move 0,4 line 10,9
      """)
    expect run_command("inspect map 1/0/0").stdout.contains("  move 1,2 line 12,2 16,4\n")
    expect run_command("inspect map 1/-1/2") == printed("""
      1/-1/2: 18 bytes, stored as #6
      pool: []
      sea 1, importance 9
        move 0,0 line 16,0 16,16 0,16 close
      """)
  })
}

test "sketches a tile" with scenarios {
  with_map(1000, () => {
    expect run_command("sketch map 1/0/0 --width 16") == printed("""
      +----------------+
      |                |
      | ############## |
      |    S          #|
      |                |
      |  ooooooooo     |
      |  ooooooooo     |
      |  ooooooooo  *  |
      |  ooooooooo     |
      +----------------+
      o lake  # road  * sight  S shelter
      """)
  })
}

test "a sketch shows where a shelter and a hazard share a character" with scenarios {
  with_tool(() => {
    expect run_command(build_park).exit_code == 0
    expect run_command("sketch map 0/0/0 --width 16") == printed("""
      +----------------+
      |                |
      |  SSSSSS        |
      |  SSSSSS  !!!!! |
      |  SSSSSS  !!$!! |
      |##SS$SSS##!!!!!#|
      |  SSSSSS  !!!!! |
      |  SSSSSS        |
      |                |
      +----------------+
      # road  ! hazard  S shelter  $ shelter and hazard
      """)
    expect run_command("sketch map 0/1/0 --width 16") == printed("""
      +----------------+
      |                |
      |                |
      |    S!          |
      |                |
      |################|
      |                |
      |                |
      |                |
      +----------------+
      # road  ! hazard  S shelter
      """)
  })
}

const glen: [u8] = embed "../test/glen.jsonl"

// The glen's map has names from zoom 1.
fn with_glen(scene: fn()) {
  with_tool(() => {
    write_file("rules", `{"properties":["name"],"from":1}`)
    expect run_command("build - -o map --max-zoom 1 --tile-size 24 --rules rules", input: glen)
      == printed(
        "wrote 658 bytes: 3 tiles at zooms 0 to 1, stored as 3 distinct\nrule 1: 17 features"
      )
    scene()
  })
}

test "a sketch has names just if they're asked for" with scenarios {
  with_glen(() => {
    expect run_command("sketch map 1/0/0 --width 24 --names") == printed("""
      +------------------------+
      |  S[Ridge Hut]          |
      |                        |
      |####*[Old Mill]#########|
      |                        |
      |            [Rockfall]! |
      |                        |
      |                 *[Café]|
      |                        |
      |   o                    |
      |                        |
      |            *           |
      |                        |
      +------------------------+
      o lake  # road  * sight  ! hazard  S shelter
      no room for 1 name
      """)
    expect run_command("sketch map 1/0/0 --width 24") == printed("""
      +------------------------+
      |  S                     |
      |                        |
      |####*###################|
      |                        |
      |                      ! |
      |                        |
      |                 *      |
      |                        |
      |   o                    |
      |                        |
      |            *           |
      |                        |
      +------------------------+
      o lake  # road  * sight  ! hazard  S shelter
      """)
  })
}

test "names that have no room are counted" with scenarios {
  with_glen(() => {
    expect run_command("sketch map 1/1/0 --width 24 --names") == printed("""
      +------------------------+
      |        *[Well]     *   |
      |                        |
      |########################|
      |                        |
      |          *[Abbey]      |
      |                        |
      |*[1848]         *   *   |
      |                        |
      |*[Up�per]               |
      |                        |
      |  [Cross]*       [Fort]*|
      |*[Dam]    *****         |
      +------------------------+
      # road  * sight
      no room for 2 names
      """)
    expect run_command("sketch map 1/0/0 --width 8 --names") == printed("""
      +--------+
      |S*######|
      |       !|
      | o   *  |
      |    *   |
      +--------+
      o lake  # road  * sight  ! hazard  S shelter
      no room for 5 names
      """)
  })
}

test "a name that's held back isn't written or counted" with scenarios {
  with_glen(() => {
    expect run_command("sketch map 0/0/0 --width 24 --names") == printed("""
      +------------------------+
      | S[Ridge Hut]   *     * |
      |##*#####################|
      |           ![Rockfall]  |
      |        *   *       * * |
      | o          *           |
      |      *     *   ****   *|
      |                        |
      |                        |
      |                        |
      |                        |
      |                        |
      |                        |
      +------------------------+
      o lake  # road  * sight  ! hazard  S shelter
      """)
  })
}

test "a name can't control the terminal, or change the length of its row" with scenarios {
  name = `\u001b\t\u0000\u009b\u202e\u2028山🏔e\u0301`
  hut = `{"id":1,"kind":"shelter","importance":0,"point":[0,0],"properties":{"name":"NAME"}}`
  with_tool(() => {
    _ = run_command("build - -o map", input: hut.replace("NAME", name))
    expect run_command("sketch map 0/0/0 --width 14 --names").stdout.lines()[1]
      == "|S[������山🏔e\u{301}] |"
  })
}

// A river and a lake, each of two pools that are joined by a narrow channel.
const water: [u8] = embed "../test/water.jsonl"

test "zoomed out, a river keeps its narrow channel, and a lake doesn't" with scenarios {
  with_tool(() => {
    built = run_command("build - -o map --max-zoom 2 --tile-size 16", input: water)
    expect run_command("sketch map 0/1/0 --width 16") == printed("""
      +----------------+
      |                |
      |                |
      |================|
      |                |
      |                |
      |                |
      |                |
      |                |
      +----------------+
      = river
      """)
    expect built == printed("wrote 1187 bytes: 51 tiles at zooms 0 to 2, stored as 32 distinct")
  })
}

// Each of these has an area whose rings lie side by side.
const strips: [u8] = embed "../test/strips.jsonl"
const range: [u8] = embed "../test/range.jsonl"
const crack: [u8] = embed "../test/crack.jsonl"
const ocean: [u8] = embed "../test/ocean.jsonl"

test "a sea made of narrow strips loses no ground" with scenarios {
  with_tool(() => {
    expect run_command("build - -o map --max-zoom 0 --tile-size 4", input: strips)
      == printed("wrote 72 bytes: 4 tiles at zooms 0 to 0, stored as 1 distinct")
  })
}

test "a hazard's seam isn't drawn, and doesn't push out a road" with scenarios {
  with_tool(() => {
    expect run_command("build - -o map --max-zoom 0 --tile-size 8 --limit 30", input: range)
      == printed("wrote 345 bytes: 9 tiles at zooms 0 to 0, stored as 9 distinct")
    expect run_command("inspect map 0/1/1") == printed("""
      0/1/1: 30 bytes, stored as #4
      pool: []
      hazard 1, importance 3
        move 0,0 line 8,0 8,8 0,8 close
      road 2, importance 99
        move 0,2 line 8,2
      """)
  })
}

test "open sea doesn't crack along a bent seam" with scenarios {
  with_tool(() => {
    expect run_command("build - -o map --max-zoom 0 --tile-size 64", input: crack)
      == printed("wrote 79 bytes: 9 tiles at zooms 0 to 0, stored as 1 distinct")
  })
}

test "open sea doesn't crack where two rings meet along the side of a third" with scenarios {
  with_tool(() => {
    expect run_command("build - -o map", input: ocean)
      == printed("wrote 3187 bytes: 87,296 tiles at zooms 0 to 4, stored as 1 distinct")
  })
}

const loch: [u8] = embed "../test/loch.jsonl"

test "a thin lake isn't replaced by its own island" with scenarios {
  with_tool(() => {
    expect run_command("build - -o map", input: loch)
      == printed("wrote 267 bytes: 5 tiles at zooms 0 to 4, stored as 5 distinct")
    expect run_command("inspect map 0/0/0") == printed("""
      0/0/0: 17 bytes, stored as #0
      pool: []
      lake 1, importance 1
        move 0,1 line 200,1 0,1
      """)
  })
}

test "lists what was left out, of every tile or of one" with scenarios {
  with_map(90, () => {
    expect run_command("omitted map") == printed("""
      0/0/0: road 2, importance 7, "Bay Road"
      0/0/0: lake 3, importance 5
      0/0/0: sight 4, importance 1, "Mill"
      1/0/0: sight 4, importance 1, "Mill"
      """)
    expect run_command("omitted map 1/0/0") == printed(`1/0/0: sight 4, importance 1, "Mill"`)
    expect run_command("omitted map 1/1/0") == CommandResult {}
  })
}

test "a tile that the map doesn't have is an error" with scenarios {
  command = each("inspect", "sketch", "sketch --names", "omitted")
  with_map(1000, () => {
    expect run_command("{command} map 1/9/9") == refused(1, "the map has no tile 1/9/9")
    expect run_command("{command} map 1/9").exit_code == 2
  })
}

test "a name can't control the terminal" with scenarios {
  with_tool(() => {
    sight = `{"id":1,"kind":"sight","importance":0,"point":[0,0],"properties":{"a":"\u001b\u009b"}}`
    _ = run_command("build - -o map", input: sight)
    expect run_command("inspect map 0/0/0").stdout.contains(`"a": "\u001b�"`)
  })
}

test "a broken name stops the build" with scenarios {
  with_tool(() => {
    sight = `"kind":"sight","importance":1,"point":[1,1],"properties":{"name":`
    whole = `{"id":1,` + sight + `"\ud83d\ude00 \ufffd \\ud800"}}`
    broken = `{"id":2,` + sight + `"a\ud800b"}}`
    expect run_command("build - -o map", input: "{whole}\n{broken}\n")
      == refused(1, "line 2: has half of a surrogate pair")
    expect read_file_bytes("map") is none
  })
}

test "reads standard input" with scenarios {
  with_map(1000, () => {
    _ = run_command("build - -o piped --max-zoom 1 --tile-size 16 --limit 1000", input: bay)
    expect read_file_bytes("piped") == read_file_bytes("map")
  })
}

test "an empty input doesn't wipe out a map" with scenarios {
  with_map(1000, () => {
    before = read_file_bytes("map")
    expect run_command("build - -o map", input: each("", "\n  \n"))
      == refused(1, "the input has no features")
    expect read_file_bytes("map") == before
  })
}

table Blank       | text: Str {
  space           | " "
  tab             | "\t"
  carriage_return | "\r"
  line_feed       | "\n"
}

test "no blank input makes a map, from a file or a pipe" (blanks: List<Blank>) with scenarios {
  input = each("", "\u{feff}") + blanks.map(blank => blank.text).join("")
  with_tool(() => {
    write_file("blank", input)
    expect run_command("build {each("blank", "-")} -o map", input: input)
      == refused(1, "the input has no features")
    expect read_file_bytes("map") is none
  })
}

test "a refused build leaves the files as they were" with scenarios {
  with_map(1000, () => {
    before = read_file_bytes("map")
    expect run_command("build - -o map", input: "\nroad")
      == refused(1, "line 2: must be JSON, but has a syntax error at byte 0")
    expect run_command("build none -o map") == refused(2, `"none": no such file or folder`)
    expect run_command("build bay -o map --max-zoom 31").exit_code == 2
    expect run_command("build bay -o ./bay").exit_code == 2
    expect run_command("build bay -o none/map").exit_code == 3
    expect read_file_bytes("map") == before
    expect read_file("bay") == bay.utf8()
  })
}

test "features that come by standard input aren't written over" with scenarios {
  with_tool(() => {
    expect run_command("build - -o bay", input: bay)
      == refused(2, "--out is the input (see --help)")
    expect read_file("bay") == bay.utf8()
  })
}

const not_a_map = "--out exists and isn't a map (see --help)"

test "features aren't written over by a map of some of them, or of others" with scenarios {
  with_tool(() => {
    expect run_command("build - -o park", input: park.lines()[0]) == refused(2, not_a_map)
    expect run_command("build bay -o park") == refused(2, not_a_map)
    expect read_file("park") == park.utf8()
  })
}

test "a file is replaced just if it's empty or begins as a map does" (rest: List<u8>)
    with scenarios {
  held = concat([each("", "TOURMAP", "TOURMAP1", "TOURMAP2", "tourmap1", " TOURMAP1"), rest])
  with_tool(() => {
    write_file("out", held)
    built = run_command("build bay -o out")
    if held.is_empty() or held.starts_with("TOURMAP1") {
      expect built == run_command("build bay -o new")
      expect read_file_bytes("out") == read_file_bytes("new")
    } else {
      expect built == refused(2, not_a_map)
      expect read_file_bytes("out") == held
    }
  })
}

test "a damaged map or an empty file is rebuilt" with scenarios {
  with_tool(() => {
    write_file("map", each("TOURMAP1 and then damage", "TOURMAP1", ""))
    expect run_command(build_park)
      == printed("wrote 153 bytes: 2 tiles at zooms 0 to 0, stored as 2 distinct")
  })
}

test "an --out that isn't a map is refused before any complaint about the features" with scenarios {
  (source, input) = each(("-", "road"), ("-", ""), ("none", ""), (".", ""))
  with_tool(() => {
    expect run_command("build {source} -o park", input: input) == refused(2, not_a_map)
    expect run_command("build park -o park") == refused(2, "--out is the input (see --help)")
  })
}

test "a file that appears while the features are awaited isn't written over" with scenarios {
  with_tool(() => {
    building = scenarios.start_command("build - -o out")
    building.type_bytes(bay)
    scenarios.wait(1s)
    write_file("out", "notes")
    building.close_input()
    expect building.wait_for_exit(1m) == 2
    expect read_file("out") == "notes"
  })
}

test "an --out that can be written but not read is left alone" with scenarios {
  with_tool(() => {
    held = each("notes", "TOURMAP1")
    write_file("out", held)
    scenarios.main_host().run_function(() => file_details.chmod("out", 0o200))
    expect run_command("build {each("bay", "-")} -o out", input: "road")
      == refused(3, `"out": access is denied`)
    expect read_file("out") == held
  })
}

const coast: [u8] = embed "../test/coast.jsonl"
const coast_rules: [u8] = embed "../test/coast-rules.jsonl"
const build_coast = "build coast -o map --max-zoom 2 --tile-size 16 --rules rules"

fn with_rules(text: [u8], scene: fn()) {
  with_tool(() => {
    write_file("coast", coast)
    write_file("rules", text)
    scene()
  })
}

test "rules hold features and properties back, and the summary counts them" with scenarios {
  with_rules(coast_rules, () => {
    expect run_command(build_coast) == printed("""
      wrote 806 bytes: 12 tiles at zooms 0 to 2, stored as 11 distinct
      rule 1: 1 feature
      rule 2: 1 feature
      rule 4: 1 feature
      rule 5: 4 features
      rule 6: 4 features
      rule 7: 0 features
      """)
    expect run_command("inspect map 0/0/0") == printed("""
      0/0/0: 89 bytes, stored as #0
      pool: ["name", "Ridge Hut", "beds", 12, "Coast Road", "Lighthouse"]
      shelter 5, importance 5
        "name": "Ridge Hut"
        "beds": 12
        move 6,12
      road 1, importance 90
        "name": "Coast Road"
        move 0,5 line 15,5
      sight 3, importance 30
        "name": "Lighthouse"
        move 10,2
      """)
    expect run_command("inspect map 1/3/0") == refused(1, "the map has no tile 1/3/0")
    expect run_command("inspect map 2/6/0") == printed("""
      2/6/0: 42 bytes, stored as #5
      pool: ["name", "Old Mill", "star", "true"]
      sight 4, importance 60
        "name": "Old Mill"
        "star": "true"
        move 4,8
      """)
    expect run_command("omitted map") == CommandResult {}
  })
}

test "what's dropped for size is named, even where its name is held back" with scenarios {
  bare = `{"kind":"road","below":50,"from":2}` + "\n" + `{"properties":["*"],"from":1}`
  with_rules(bare, () => {
    expect run_command("{build_coast} --limit 56") == printed("""
      wrote 686 bytes: 14 tiles at zooms 0 to 2, stored as 12 distinct
      left 2 features out of crowded tiles
      rule 1: 1 feature
      rule 2: 4 features
      """)
    expect run_command("omitted map") == printed("""
      0/0/0: sight 3, importance 30, "Lighthouse"
      1/1/0: sight 3, importance 30, "Lighthouse"
      2/2/0: sight 3, importance 30, "Lighthouse"
      2/0/1: road 2, importance 20, "Mill Lane"
      """)
  })
}

test "a rule's count has commas, and its line's number hasn't" with scenarios {
  sights = List.filled_by(1000, id => {
    `{"kind":"sight","importance":0,"point":[0,0],"id":` + "{id}}\n"
  })

  with_rules("\n".repeat(999) + `{"from":4}`, () => {
    built = run_command("build - -o map --rules rules", input: sights.join(""))
    expect built.stdout.lines()[1..] == ["rule 1000: 1,000 features"]
  })
}

test "a file with no rules changes nothing" with scenarios {
  with_rules(each("", "\u{feff}\n \r\n"), () => {
    plain = run_command("{build_bay} --limit 90")
    before = read_file_bytes("map")
    expect run_command("{build_bay} --limit 90 --rules rules") == plain
    expect read_file_bytes("map") == before
  })
}

const bad_rules = `{"from":1}` + "\n\n" + `{"kind":"hazard","from":0}`

test "bad or missing rules write nothing, and come before the features' faults" with scenarios {
  (source, input) = each(("coast", ""), ("-", "not a feature\n"), ("-", ""), ("none", ""))
  with_rules(bad_rules, () => {
    expect run_command("build {source} -o map --rules rules", input: input)
      == refused(1, "rules line 3: no rule can match a hazard, which is at every zoom")
    expect run_command("build {source} -o map --rules lost", input: input)
      == refused(2, `"lost": no such file or folder`)
    expect read_file_bytes("map") is none
  })
}

test "a wrong --out is refused before any complaint about the rules" with scenarios {
  option = each("--rules rules", "--rules lost")
  with_rules(bad_rules, () => {
    expect run_command("build {each("coast", "none")} -o rules {option}") == refused(2, not_a_map)
    expect run_command("build coast -o coast {option}")
      == refused(2, "--out is the input (see --help)")
    expect read_file("rules") == bad_rules
  })
}

test "a file that isn't a whole map is refused" with scenarios {
  with_map(1000, () => {
    expect run_command("list bay") == refused(1, "this isn't a map file")
    bytes = read_file_bytes("map") else panic("the map was just built")
    write_file("map", bytes[..bytes.size - 1])
    expect run_command("list map") == refused(1, "the map file is damaged")
  })
}

test "whatever fails, the map is the old one or the new one" with scenarios {
  with_map(100, () => check_all_or_nothing(build_bay))
}

table Concurrent | arguments: Str {
  build_fine     | "build bay -o map --tile-size 16"
  build_coarse   | "build bay -o map"
  list           | "list map"
}

test "two commands at once act as if one ran after the other" (
  first: Concurrent,
  second: Concurrent,
) with scenarios {
  with_map(100, () => check_concurrent(first.arguments, second.arguments))
}
