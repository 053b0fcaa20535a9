// Builds that have a file of rules.
import server/scenarios { CommandResult, read_file, read_file_bytes, run_command, write_file }
import ../main { build_bay, is_the_input, not_a_map, printed, refused, with_tool }

const coast: [u8] = embed "../../test/coast.jsonl"
const coast_rules: [u8] = embed "../../test/coast-rules.jsonl"
const build_coast = "build coast -o map --max-zoom 2 --tile-size 16 --rules rules"
const flood: [u8] = embed "../../test/flood.jsonl"
const bad_rules = `{"from":1}` + "\n\n" + `{"kind":"hazard","from":0}`

fn with_rules(text: [u8], scene: fn()) {
  with_tool(() => {
    write_file("coast", coast)
    write_file("rules", text)
    scene()
  })
}

test "rules hold features and properties back, and the summary counts them" with scenarios {
  with_rules(coast_rules, () => {
    expect run_command(build_coast) == printed("""
      wrote 806 bytes: 12 tiles at zooms 0 to 2, stored as 11 distinct
      rule 1: 1 feature
      rule 2: 1 feature
      rule 4: 1 feature
      rule 5: 4 features
      rule 6: 4 features
      rule 7: 0 features
      """)
    expect run_command("inspect map 0/0/0") == printed("""
      0/0/0: 89 bytes, stored as #0
      pool: ["name", "Ridge Hut", "beds", 12, "Coast Road", "Lighthouse"]
      shelter 5, importance 5
        "name": "Ridge Hut"
        "beds": 12
        move 6,12
      road 1, importance 90
        "name": "Coast Road"
        move 0,5 line 15,5
      sight 3, importance 30
        "name": "Lighthouse"
        move 10,2
      """)
    expect run_command("inspect map 1/3/0") == refused(1, "the map has no tile 1/3/0")
    expect run_command("inspect map 2/6/0") == printed("""
      2/6/0: 42 bytes, stored as #5
      pool: ["name", "Old Mill", "star", "true"]
      sight 4, importance 60
        "name": "Old Mill"
        "star": "true"
        move 4,8
      """)
    expect run_command("omitted map") == CommandResult {}
  })
}

test "what's dropped for size is named, even where its name is held back" with scenarios {
  bare = `{"kind":"road","below":50,"from":2}` + "\n" + `{"properties":["*"],"from":1}`
  with_rules(bare, () => {
    expect run_command("{build_coast} --limit 56") == printed("""
      wrote 686 bytes: 14 tiles at zooms 0 to 2, stored as 12 distinct
      left 2 features out of crowded tiles
      rule 1: 1 feature
      rule 2: 4 features
      """)
    expect run_command("omitted map") == printed("""
      0/0/0: sight 3, importance 30, "Lighthouse"
      1/1/0: sight 3, importance 30, "Lighthouse"
      2/2/0: sight 3, importance 30, "Lighthouse"
      2/0/1: road 2, importance 20, "Mill Lane"
      """)
  })
}

test "a build with rules reports its oversized tiles, and names what it dropped" with scenarios {
  with_rules(`{"properties":["name"],"from":1}`, () => {
    command = "build - -o map --max-zoom 1 --tile-size 16 --limit 17 --rules rules"
    built = run_command(command, input: flood)
    expect built.exit_code == 4
    expect built.stdout.lines() == [
      "wrote 247 bytes: 8 tiles at zooms 0 to 1, stored as 7 distinct",
      "left 1 feature out of crowded tiles",
      "rule 1: 1 feature",
    ]
    expect built.stderr.contains("tile 1/1..2/0 is over the limit of 17 bytes")
    expect run_command("list map") == printed("""
      8 tiles at zooms 0 to 1, stored as 7 distinct
      tile size 16, tolerance 1, limit 17 bytes
      0/0/0: 18 bytes, stored as #0, over the limit
      0/1/0: 18 bytes, stored as #1, over the limit
      0/2/0: 10 bytes, stored as #2
      1/0/0: 18 bytes, stored as #3, over the limit
      1/1..2/0: 18 bytes, stored as #4, over the limit
      1/3/0: 18 bytes, stored as #5, over the limit
      1/4/0: 10 bytes, stored as #6
      """)
    expect run_command("omitted map 0/2/0") == printed(`0/2/0: sight 3, importance 9, "Old Mill"`)
  })
}

test "a rule's count has commas, and its line's number hasn't" with scenarios {
  sights = List.filled_by(1000, id => {
    `{"kind":"sight","importance":0,"point":[0,0],"id":` + "{id}}\n"
  })

  with_rules("\n".repeat(999) + `{"from":4}`, () => {
    built = run_command("build - -o map --rules rules", input: sights.join(""))
    expect built.stdout.lines()[1..] == ["rule 1000: 1,000 features"]
  })
}

test "a file with no rules changes nothing" with scenarios {
  with_rules(each("", "\u{feff}\n \r\n"), () => {
    plain = run_command("{build_bay} --limit 90")
    before = read_file_bytes("map")
    expect run_command("{build_bay} --limit 90 --rules rules") == plain
    expect read_file_bytes("map") == before
  })
}

test "bad or missing rules write nothing, and come before the features' faults" with scenarios {
  (source, input) = each(("coast", ""), ("-", "not a feature\n"), ("-", ""), ("none", ""))
  with_rules(bad_rules, () => {
    expect run_command("build {source} -o map --rules rules", input: input)
      == refused(1, "rules line 3: no rule can match a hazard, which is at every zoom")
    expect run_command("build {source} -o map --rules lost", input: input)
      == refused(2, `"lost": no such file or folder`)
    expect read_file_bytes("map") is none
  })
}

test "a null in a rule is refused, even if the features are missing" with scenarios {
  with_rules("\n" + `{"from":1,"kind":null}` + "\n", () => {
    expect run_command("build none -o map --rules rules")
      == refused(1, `rules line 2: "kind": is null`)
  })
}

test "a wrong --out is refused before any complaint about the rules" with scenarios {
  option = each("--rules rules", "--rules lost")
  with_rules(bad_rules, () => {
    expect run_command("build {each("coast", "none")} -o rules {option}") == refused(2, not_a_map)
    expect run_command("build coast -o coast {option}") == refused(2, is_the_input)
    expect read_file("rules") == bad_rules
  })
}
