// Sketches of a built map, with names and without.
import server/scenarios { run_command, write_file }
import ../main { build_park, printed, with_map, with_tool }

const glen: [u8] = embed "../../test/glen.jsonl"

// The glen's map has names from zoom 1.
fn with_glen(scene: fn()) {
  with_tool(() => {
    write_file("rules", `{"properties":["name"],"from":1}`)
    expect run_command("build - -o map --max-zoom 1 --tile-size 24 --rules rules", input: glen)
      == printed(
        "wrote 658 bytes: 3 tiles at zooms 0 to 1, stored as 3 distinct\nrule 1: 17 features"
      )
    scene()
  })
}

test "sketches a tile" with scenarios {
  with_map(1000, () => {
    expect run_command("sketch map 1/0/0 --width 16") == printed("""
      +----------------+
      |                |
      | ############## |
      |    S          #|
      |                |
      |  ooooooooo     |
      |  ooooooooo     |
      |  ooooooooo  *  |
      |  ooooooooo     |
      +----------------+
      o lake  # road  * sight  S shelter
      """)
  })
}

test "a sketch shows where a shelter and a hazard share a character" with scenarios {
  with_tool(() => {
    expect run_command(build_park).exit_code == 0
    expect run_command("sketch map 0/0/0 --width 16") == printed("""
      +----------------+
      |                |
      |  SSSSSS        |
      |  SSSSSS  !!!!! |
      |  SSSSSS  !!$!! |
      |##SS$SSS##!!!!!#|
      |  SSSSSS  !!!!! |
      |  SSSSSS        |
      |                |
      +----------------+
      # road  ! hazard  S shelter  $ shelter and hazard
      """)
    expect run_command("sketch map 0/1/0 --width 16") == printed("""
      +----------------+
      |                |
      |                |
      |    S!          |
      |                |
      |################|
      |                |
      |                |
      |                |
      +----------------+
      # road  ! hazard  S shelter
      """)
  })
}

test "a sketch has names just if they're asked for" with scenarios {
  with_glen(() => {
    expect run_command("sketch map 1/0/0 --width 24 --names") == printed("""
      +------------------------+
      |  S[Ridge Hut]          |
      |                        |
      |####*[Old Mill]#########|
      |                        |
      |            [Rockfall]! |
      |                        |
      |                 *[Café]|
      |                        |
      |   o                    |
      |                        |
      |            *           |
      |                        |
      +------------------------+
      o lake  # road  * sight  ! hazard  S shelter
      no room for 1 name
      """)
    expect run_command("sketch map 1/0/0 --width 24") == printed("""
      +------------------------+
      |  S                     |
      |                        |
      |####*###################|
      |                        |
      |                      ! |
      |                        |
      |                 *      |
      |                        |
      |   o                    |
      |                        |
      |            *           |
      |                        |
      +------------------------+
      o lake  # road  * sight  ! hazard  S shelter
      """)
  })
}

test "names that have no room are counted" with scenarios {
  with_glen(() => {
    expect run_command("sketch map 1/1/0 --width 24 --names") == printed("""
      +------------------------+
      |        *[Well]     *   |
      |                        |
      |########################|
      |                        |
      |          *[Abbey]      |
      |                        |
      |*[1848]         *   *   |
      |                        |
      |*[Up�per]               |
      |                        |
      |  [Cross]*       [Fort]*|
      |*[Dam]    *****         |
      +------------------------+
      # road  * sight
      no room for 2 names
      """)
    expect run_command("sketch map 1/0/0 --width 8 --names") == printed("""
      +--------+
      |S*######|
      |       !|
      | o   *  |
      |    *   |
      +--------+
      o lake  # road  * sight  ! hazard  S shelter
      no room for 5 names
      """)
  })
}

test "a name that's held back isn't written or counted" with scenarios {
  with_glen(() => {
    expect run_command("sketch map 0/0/0 --width 24 --names") == printed("""
      +------------------------+
      | S[Ridge Hut]   *     * |
      |##*#####################|
      |           ![Rockfall]  |
      |        *   *       * * |
      | o          *           |
      |      *     *   ****   *|
      |                        |
      |                        |
      |                        |
      |                        |
      |                        |
      |                        |
      +------------------------+
      o lake  # road  * sight  ! hazard  S shelter
      """)
  })
}

test "a name can't control the terminal, or change the length of its row" with scenarios {
  name = `\u001b\t\u0000\u009b\u202e\u2028山🏔e\u0301`
  hut = `{"id":1,"kind":"shelter","importance":0,"point":[0,0],"properties":{"name":"NAME"}}`
  with_tool(() => {
    _ = run_command("build - -o map", input: hut.replace("NAME", name))
    expect run_command("sketch map 0/0/0 --width 14 --names").stdout.lines()[1]
      == "|S[������山🏔e\u{301}] |"
  })
}
