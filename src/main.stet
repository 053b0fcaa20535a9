// The command line: reads the arguments and files, and chooses the exit code.
import cli
import io
import printf
import system
import ./address { Address }
import ./archive { Archive, Packed }
import ./build { build_map }
import ./features { Feature }
import ./grid { TileSize }
import ./index { Entry, Index, Settings, Zoom }
import ./input
import ./json_lines { BadLine }
import ./reports
import ./rules { Rule }
import ./schedule { Schedule }
import ./seams
import ./simplify { Tolerance }
import ./sketch { Width }
import ./thinning { SizeLimit }
import ./wire

// No file changes, except by saving a whole map that has just been built.
claim before io.save(_, bytes, _) { last build_map returned packed and bytes == packed.bytes }
claim never uses files except [files.read, io.save]

// No map is made from nothing.
claim before build_map(sources, _) { not sources.is_empty() }

// A file is replaced only if it was empty or began as a map does, when it was last looked at. That
// look comes after the building, which may take minutes.
claim before io.save(out, _, _) {
  last io.stat(path) returned found
    and path == out
    and if found is some(existing) {
      existing.kind is not :file
        or existing.size == 0
        or (last io.File.read_exact(file, at, _) returned start
          and file.name == out.display()
          and at == 0
          and start == "TOURMAP1".bytes)
    }
}

claim before io.save(_, _, _) {
  after build_map(_, _) returned _ { io.stat called }
}

// Cuts roads, lakes and sights into map tiles that work offline.
type Command =
  | build(features: cli.FileOrDash, BuildOptions)        // make a map from features in JSON Lines
  | list(map: cli.File)                                  // list the tiles, with their sizes
  | inspect(map: cli.File, tile: Address)                // print all that tile ZOOM/X/Y holds
  | sketch(map: cli.File, tile: Address, SketchOptions)  // draw a tile in characters
  | omitted(map: cli.File, tile: Address?)               // list what was left out to meet the limit

data BuildOptions {
  out: cli.File,               // the map file to write
  max_zoom: Zoom = 4,          // the zoom that has the input's full grid
  tile_size: TileSize = 4096,  // grid units across a tile at that zoom
  tolerance: Tolerance = 1,    // how far simplifying may move a line, in each zoom's units
  limit: SizeLimit = 65_536,   // the most bytes for one tile
  rules: cli.File?,            // rules, in JSON Lines, for what shows at which zooms
}

data SketchOptions {
  width: Width = 64,  // characters across the tile
  names: Bool,        // write names beside sights, shelters and hazards
}

Command is cli.Cli
BuildOptions is cli.Cli { out as "-o --out MAP", rules as "--rules FILE" }
SketchOptions is cli.Cli

table Exit     | code: u8 {
  done         | 0
  bad_data     | 1
  read_failed  | 2
  write_failed | 3
  oversized    | 4
}

fn complain(exit: Exit, message: Str) -> u8 {
  claim io.report called

  io.report(exit.code, "tourtiles: {system.unquoted_line(message)}")
}

fn warn_of_oversized(contents: Index) -> u8 {
  claim every warning in reports.oversized(contents) { complain(message: warning) called }
  claim result == if reports.oversized(contents).is_empty() { 0 } else { 4 }

  warnings = reports.oversized(contents)
  for warning in warnings { _ = complain(:oversized, warning) }
  if warnings.is_empty() { Exit.done.code } else { Exit.oversized.code }
}

// The map is already saved, so losing this doesn't fail the build.
fn print_summary(packed: Packed, all_rules: [Rule], counts: [Int]) {
  var summary = "wrote {packed.bytes.size} bytes: {reports.totals(packed.index)}\n"
  if packed.dropped_count > 0 {
    dropped = packed.dropped_count.with_noun("feature", "features")
    summary.add("left {dropped} out of crowded tiles\n")
  }

  for at, rule in all_rules {
    summary.add("rule {rule.line}: {counts[at].with_noun("feature", "features")}\n")
  }

  io.write_stdout(summary) catch e {
    if e.reason is not :closed {
      _ = complain(:done, "the map is saved, but the summary is lost: {e}")
    }
  }
}

// A pipe doesn't say which file it came from, so the contents are compared too.
fn is_input(out: Path, source: Path?, contents: [u8]) -> Bool {
  if source is some(path) and io.is_same_file(path, out) { return true }
  not contents.is_empty() and io.stat(out)?.size == contents.size and io.read(out) == contents
}

// Only a regular file counts, since a save doesn't replace a folder, a pipe or a device.
fn holds_other_data(out: Path) -> Bool {
  found = io.stat(out) else return false
  found.kind is :file and found.size != 0 and not archive.has_magic(out)
}

data NoFeatures {}
data OutIsInput {}
data OutIsNotAMap {}
data Unwritable { cause: io.Error }

fn check_is_not_input(out: Path, source: Path?, contents: [u8]) {
  would_lose_input = is_input(out, source, contents) catch cause { fail Unwritable { cause } }
  if would_lose_input { fail OutIsInput {} }
}

fn check_replaceable(out: Path) {
  would_lose_data = holds_other_data(out) catch cause { fail Unwritable { cause } }
  if would_lose_data { fail OutIsNotAMap {} }
}

fn read_rules(file: Path?) -> List<Rule> { rules.parse(io.read(file else return [])) }

// What came of reading the features' file, kept so that a failure can wait its turn.
type Contents = bytes(List<u8>) | unreadable(io.Error)

fn read_contents(source: Path?) -> Contents {
  :bytes(io.reader_or_stdin(source).read_all() catch cause { return :unreadable(cause) })
}

// A wrong --out is reported first, then a fault of the rules, and only then one of the features,
// even that they can't be read.
fn read_inputs(source: Path?, rules_file: Path?, out: Path) -> (List<Feature>, List<Rule>) {
  claim before input.parse(text) { last io.Reader.read_all returned all and text == all }

  contents = read_contents(source)
  if contents is :bytes(bytes) { check_is_not_input(out, source, bytes) }
  check_replaceable(out)
  all_rules = read_rules(rules_file)
  parsed = match contents {
    :bytes(bytes) => input.parse(bytes)
    :unreadable(cause) => fail cause
  }

  if parsed.is_empty() { fail NoFeatures {} }
  (parsed, all_rules)
}

fn run_build(source: cli.FileOrDash, options: BuildOptions) -> u8 {
  // The map is built from all that was read, less its seams, with the rules and options that were
  // given.
  claim before build_map(sources, settings) {
    last input.parse returned parsed
      and last seams.remove_all returned outlined
      and last read_rules returned given
      and seams.are_removed(outlined, parsed)
      and schedule.is_schedule_of(sources, outlined, given, options.max_zoom)
      and schedule.have_distinct_ids(sources)
      and (settings.max_zoom, settings.tile_size) == (options.max_zoom, options.tile_size)
      and (settings.tolerance, settings.limit) == (options.tolerance, options.limit)
  }

  // The codes that promise a map are given only if it was saved.
  claim if succeeds and result is 0 | 4 { io.save returned _ }

  // Once it's saved, its oversized tiles are reported, and they decide the exit code.
  claim before warn_of_oversized(contents) {
    last build_map returned packed and contents == packed.index
  }

  claim if succeeds {
    after io.save(_, _, _) returned _ {
      any warn_of_oversized returned code { code == result }
    }
  }

  // A print that fails would end the program with a code of its own.
  claim Console.print never called

  (all_features, all_rules) = read_inputs(source.path(), options.rules?.path(), options.out.path())
  plan = Schedule.of(seams.remove_all(all_features), all_rules, options.max_zoom)
  packed = build_map(plan.sources, Settings {
    max_zoom: options.max_zoom,
    tile_size: options.tile_size,
    tolerance: options.tolerance,
    limit: options.limit,
  })

  // Another program may have written the file while the map was being built.
  check_replaceable(options.out.path())
  io.save(options.out.path(), packed.bytes) catch cause { fail Unwritable { cause } }
  code = warn_of_oversized(packed.index)
  print_summary(packed, all_rules, plan.counts)
  code
}

data NoSuchTile { wanted: Address }

fn find_entry(map: Archive, wanted: Address) -> Entry {
  map.index.find(wanted.zoom, wanted.cell) else fail NoSuchTile { wanted }
}

fn inspect(map: Archive, wanted: Address) -> List<Text> {
  entry = find_entry(map, wanted)
  reports.inspection(map.index, wanted, entry, map.read_tile(entry))
}

fn draw(map: Archive, wanted: Address, options: SketchOptions) -> List<Text> {
  found = map.read_tile(find_entry(map, wanted))
  sketch.draw(found.contents, map.index.settings.tile_size, options.width, options.names)
}

fn list_omitted(map: Archive, wanted: Address?) -> List<Text> {
  // A mistyped tile mustn't look like one that lost nothing.
  if wanted is some(only) { _ = find_entry(map, only) }
  reports.left_out(map.index, map.read_omissions(), wanted)
}

fn run(command: Command) -> u8 {
  lines = match command {
    :build(source, options) => return run_build(source, options)
    :list(map) => reports.listing(archive.open(map.path()).index)
    :inspect(map, wanted) => inspect(archive.open(map.path()), wanted)
    :sketch(map, wanted, options) => draw(archive.open(map.path()), wanted, options)
    :omitted(map, wanted) => list_omitted(archive.open(map.path()), wanted)
  }

  // Names come from the map, and mustn't be able to control the terminal.
  for line in lines { Console.print(printf.replace_control_chars(line)) }
  Exit.done.code
}

fn main() -> u8 {
  command = cli.read<Command>("tourtiles") catch e { return cli.report(e) }
  run(command) catch e {
    match e {
      OutIsInput(_) => cli.report(cli.invalid("tourtiles", "--out is the input"))
      OutIsNotAMap(_) => cli.report(cli.invalid("tourtiles", "--out exists and isn't a map"))
      BadLine(bad) => complain(:bad_data, "{bad.file.line_name} {bad.number}: {bad.reason}")
      NoFeatures(_) => complain(:bad_data, "the input has no features")
      archive.NotAMap(_) => complain(:bad_data, "this isn't a map file")
      wire.Damaged(_) => complain(:bad_data, "the map file is damaged")
      NoSuchTile(missing) => complain(:bad_data, "the map has no tile {missing.wanted}")
      Unwritable(out) => complain(:write_failed, "{out.cause}")
      io.Error(cause) => complain(:read_failed, "{cause}")
    }
  }
}
