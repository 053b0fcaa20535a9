// What a built map shows of areas that are thin, or whose rings lie side by side.
import server/scenarios { run_command }
import ../main { printed, with_tool }

// A river and a lake, each of two pools that are joined by a narrow channel.
const water: [u8] = embed "../../test/water.jsonl"

// A long, thin lake with an island.
const loch: [u8] = embed "../../test/loch.jsonl"

// A lake with a thin strip beside it, a forest that's all thin, and a thin lake with an island.
const thin: [u8] = embed "../../test/thin.jsonl"

// A hazard with a seam and a spike, a lake with a slit to its hole, and a river with two holes.
const moor: [u8] = embed "../../test/moor.jsonl"

// Each of these has an area whose rings lie side by side.
const strips: [u8] = embed "../../test/strips.jsonl"
const range: [u8] = embed "../../test/range.jsonl"
const crack: [u8] = embed "../../test/crack.jsonl"
const ocean: [u8] = embed "../../test/ocean.jsonl"

test "zoomed out, a river keeps its narrow channel, and a lake doesn't" with scenarios {
  with_tool(() => {
    built = run_command("build - -o map --max-zoom 2 --tile-size 16", input: water)
    expect run_command("sketch map 0/1/0 --width 16") == printed("""
      +----------------+
      |                |
      |                |
      |================|
      |                |
      |                |
      |                |
      |                |
      |                |
      +----------------+
      = river
      """)
    expect built == printed("wrote 1187 bytes: 51 tiles at zooms 0 to 2, stored as 32 distinct")
  })
}

test "a thin lake isn't replaced by its own island" with scenarios {
  with_tool(() => {
    expect run_command("build - -o map", input: loch)
      == printed("wrote 267 bytes: 5 tiles at zooms 0 to 4, stored as 5 distinct")
    expect run_command("inspect map 0/0/0") == printed("""
      0/0/0: 17 bytes, stored as #0
      pool: []
      lake 1, importance 1
        move 0,1 line 200,1 0,1
      """)
  })
}

test "a lake's or a forest's thin parts show only if it fills no ground" with scenarios {
  with_tool(() => {
    expect run_command("build - -o map --max-zoom 0 --tile-size 100 --tolerance 3", input: thin)
      == printed("wrote 97 bytes: 1 tile at zooms 0 to 0, stored as 1 distinct")
    expect run_command("inspect map 0/0/0") == printed("""
      0/0/0: 48 bytes, stored as #0
      pool: []
      lake 1, importance 9
        move 0,0 line 20,0 20,20 0,20 close
      forest 2, importance 8
        move 0,30 line 90,31 0,30
      lake 3, importance 7
        move 0,53 line 90,53 0,53
      """)
  })
}

test "seams go, but a spike stays, and so does the join between two holes" with scenarios {
  with_tool(() => {
    expect run_command("build - -o map --max-zoom 0 --tile-size 100", input: moor)
      == printed("wrote 174 bytes: 1 tile at zooms 0 to 0, stored as 1 distinct")
    expect run_command("inspect map 0/0/0") == printed("""
      0/0/0: 125 bytes, stored as #0
      pool: []
      hazard 1, importance 0
        move 0,0 line 20,0 20,10 0,10 close
        move 0,0 line 20,0 20,5 40,5 20,5 20,10 0,10 0,0
      lake 2, importance 5
        move 50,0 line 90,0 90,40 50,40 close
        move 60,10 line 60,20 70,20 70,10 close
      river 3, importance 3
        move 2,50 line 42,50 42,90 2,90 close
        move 10,60 line 20,60 20,70 10,70 close
        move 20,60 line 30,60 30,70 20,70 close
        move 10,60 line 20,60 20,70 10,70 10,60
        move 20,60 line 30,60 30,70 20,70 20,60
      """)
  })
}

test "a sea's rings share their tiles, and separate seas don't" with scenarios {
  with_tool(() => {
    (west, east) = ("[[0,0],[9,0],[9,9],[0,9]]", "[[9,0],[18,0],[18,9],[9,9]]")
    sea = `"kind":"sea","importance":0,"area"`
    command = "build - -o map --max-zoom 0 --tile-size 9"
    whole = run_command(command, input: "\{\"id\":1,{sea}:[{west},{east}]}")
    split = run_command(command, input: "\{\"id\":1,{sea}:[{west}]}\n\{\"id\":2,{sea}:[{east}]}")
    expect whole.stdout.ends_with("2 tiles at zooms 0 to 0, stored as 1 distinct\n")
    expect split.stdout.ends_with("2 tiles at zooms 0 to 0, stored as 2 distinct\n")
  })
}

test "a sea made of narrow strips loses no ground" with scenarios {
  with_tool(() => {
    expect run_command("build - -o map --max-zoom 0 --tile-size 4", input: strips)
      == printed("wrote 72 bytes: 4 tiles at zooms 0 to 0, stored as 1 distinct")
  })
}

test "a hazard's seam isn't drawn, and doesn't push out a road" with scenarios {
  with_tool(() => {
    expect run_command("build - -o map --max-zoom 0 --tile-size 8 --limit 30", input: range)
      == printed("wrote 345 bytes: 9 tiles at zooms 0 to 0, stored as 9 distinct")
    expect run_command("inspect map 0/1/1") == printed("""
      0/1/1: 30 bytes, stored as #4
      pool: []
      hazard 1, importance 3
        move 0,0 line 8,0 8,8 0,8 close
      road 2, importance 99
        move 0,2 line 8,2
      """)
  })
}

test "open sea doesn't crack along a bent seam" with scenarios {
  with_tool(() => {
    expect run_command("build - -o map --max-zoom 0 --tile-size 64", input: crack)
      == printed("wrote 79 bytes: 9 tiles at zooms 0 to 0, stored as 1 distinct")
  })
}

test "open sea doesn't crack where two rings meet along the side of a third" with scenarios {
  with_tool(() => {
    expect run_command("build - -o map", input: ocean)
      == printed("wrote 3187 bytes: 87,296 tiles at zooms 0 to 4, stored as 1 distinct")
  })
}
