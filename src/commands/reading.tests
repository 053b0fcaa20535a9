// What the commands that read a map print, apart from sketches.
import server/scenarios { CommandResult, read_file_bytes, run_command, write_file }
import ../main { printed, refused, with_map, with_tool }

test "inspects a tile's pool, properties and steps" with scenarios {
  with_map(1000, () => {
    expect run_command("inspect map 1/1/0") == printed("""
      1/1/0: 58 bytes, stored as #5
      pool: ["name", "Cliff", "Bay Road", "toll", false]
      hazard 6, importance 0
        "name": "Cliff"
        move 12,14
      road 2, importance 7
        "name": "Bay Road"
        "toll": false
        move 0,4 line 10,9
      """)
    expect run_command("inspect map 1/0/0").stdout.contains("  move 1,2 line 12,2 16,4\n")
    expect run_command("inspect map 1/-1/2") == printed("""
      1/-1/2: 18 bytes, stored as #6
      pool: []
      sea 1, importance 9
        move 0,0 line 16,0 16,16 0,16 close
      """)
  })
}

test "a name can't control the terminal" with scenarios {
  with_tool(() => {
    sight = `{"id":1,"kind":"sight","importance":0,"point":[0,0],"properties":{"a":"\u001b\u009b"}}`
    _ = run_command("build - -o map", input: sight)
    expect run_command("inspect map 0/0/0").stdout.contains(`"a": "\u001b�"`)
  })
}

test "lists what was left out, of every tile or of one" with scenarios {
  with_map(90, () => {
    expect run_command("omitted map") == printed("""
      0/0/0: road 2, importance 7, "Bay Road"
      0/0/0: lake 3, importance 5
      0/0/0: sight 4, importance 1, "Mill"
      1/0/0: sight 4, importance 1, "Mill"
      """)
    expect run_command("omitted map 1/0/0") == printed(`1/0/0: sight 4, importance 1, "Mill"`)
    expect run_command("omitted map 1/1/0") == CommandResult {}
  })
}

test "a tile that the map doesn't have is an error" with scenarios {
  command = each("inspect", "sketch", "sketch --names", "omitted")
  with_map(1000, () => {
    expect run_command("{command} map 1/9/9") == refused(1, "the map has no tile 1/9/9")
    expect run_command("{command} map 1/9").exit_code == 2
  })
}

test "a file that isn't a whole map is refused" with scenarios {
  with_map(1000, () => {
    expect run_command("list bay") == refused(1, "this isn't a map file")
    bytes = read_file_bytes("map") else panic("the map was just built")
    write_file("map", bytes[..bytes.size - 1])
    expect run_command("list map") == refused(1, "the map file is damaged")
  })
}
