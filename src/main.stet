// The lotmap command. This is the only module that touches files.
import cli
import io
import printf
import system
import ./application { Application }
import ./fence
import ./geometry { Distance }
import ./lanes { LaneRule }
import ./mail_merge
import ./map_file
import ./mapping
import ./mesh { Overlap }
import ./report
import ./snap/crowding { TooCoarse }
import ./snap/vanishing { Vanished }
import ./survey { Survey }
import ./village { Village }

// Maps a village's lots, and lists the neighbors to notify about a fence.
type Command =
  | build(table: cli.File, BuildOptions)  // make a map from a CSV table of outlines
  // list whom to notify about a fence on some lots
  | notices(map: cli.File, lot: Ids, NoticeOptions)
  | walk(map: cli.File, ids: List<Text>)  // go clockwise around some lots or lanes, or all of them
  | info(map: cli.File, InfoOptions)      // show a map's size

type Ids = List<Text> where it.size > 0

data BuildOptions {
  out: cli.File,                   // where to save the map
  snap_distance: Distance = 0.01,  // outlines that come this close count as touching
}

data NoticeOptions {
  along: List<Text>,     // fence only the borders with this lot or lane
  along_unmapped: Bool,  // the same for unmapped land
  corners: Bool,         // include lots that touch the fence only at a corner
  across: Distance?,     // include lots whose frontage on a lane is this near a fenced one
  whole_lane: Bool,      // include every lot on the lanes that the fence runs along
  csv: Bool,             // print the notices as a table for a mail merge
} where across is none or not whole_lane, "choose either --across or --whole-lane"

data InfoOptions {
  parens: Bool,  // print the two interleaved strings too
}

Command is cli.Cli
BuildOptions is cli.Cli { out as "-o --out MAP", snap_distance as "--snap DISTANCE" }
NoticeOptions is cli.Cli { along as "--along ID", across as "--across DISTANCE" }

// Input that can't be used, and what to tell the clerk about it.
type Refusal { message: Text }

fn main() -> u8 {
  command = cli.read<Command>("lotmap") catch e { return cli.report(e) }
  run(command) catch e {
    return match e {
      Refusal(refusal) => io.report(1, "lotmap: {system.unquoted_line(refusal.message)}")
      io.Error(error) => io.report(2, "lotmap: {error}")
    }
  }

  0
}

fn run(command: Command) {
  match command {
    :build(table, options) => build(table, options)
    :notices(map, ids, options) => list_notices(load(map), ids, options)
    :walk(map, ids) => walk(load(map), ids)
    :info(map, options) => {
      loaded = load(map)
      print(report.summary(loaded))
      if options.parens { Console.print(loaded.map.symbols()) }
    }
  }
}

fn build(table: cli.File, options: BuildOptions) {
  text = io.read_text(table.path())
  if io.is_same_file(table.path(), options.out.path()) {
    fail Refusal { message: "the map would overwrite {table.text()}" }
  }

  surveyed = survey.parse(text) catch e { fail Refusal { message: "{table.text()}: {e}" } }
  built = map_out(surveyed, options.snap_distance)
  summary = report.summary(built)
  io.save(options.out.path(), map_file.encode(built))
  print(summary)
}

fn map_out(surveyed: Survey, snap_distance: Distance) -> Village {
  mapping.build(surveyed, snap_distance) catch e {
    message = match e {
      Overlap(overlap) => report.overlap(surveyed.parcels, overlap)
      Vanished(land) => report.vanished(surveyed.parcels, land, snap_distance)
      TooCoarse(crowd) => report.too_coarse(crowd, snap_distance)
    }

    fail Refusal { message }
  }
}

fn list_notices(loaded: Village, ids: [Text], options: NoticeOptions) {
  application = read_application(loaded, ids, options)
  rule = fence.Rule { counts_corners: options.corners, lanes: options.lane_rule() }
  findings = fence.find_neighbors(loaded, application, rule)
  if options.csv {
    // Standard output is for the table alone, but the clerk still has to see the warnings.
    mail_merge.each_line(loaded, application, findings.list, line => print_line(line))
    print(report.check_lines(loaded, application, findings), :stderr)
  } else {
    print(report.notice_list(loaded, application, rule, findings))
  }
}

fn read_application(loaded: Village, ids: [Text], options: NoticeOptions) -> Application {
  lots = find(loaded, ids)
  if lots.filter(lot => loaded.is_lane(lot)).min() is some(lane) {
    fail Refusal { message: "{loaded.parcels[lane].id} is a lane, not a lot" }
  }

  var along = List<u32?>()
  for parcel in find(loaded, options.along) { along.push(parcel) }
  if options.along_unmapped { along.push(none) }

  application = Application(lots, along)
  if application.impossible_sides(loaded) is [land, ..] {
    fail Refusal { message: "the fence can't run along {report.land_name(loaded, land)}" }
  }

  application
}

fn NoticeOptions.lane_rule(self) -> LaneRule {
  if @across is some(distance) { :within(distance) } else if @whole_lane { :whole } else { :stop }
}

fn walk(loaded: Village, ids: [Text]) {
  parcels = if ids.is_empty() {
    List.filled_by(loaded.parcels.size, parcel => u32(parcel))
  } else {
    find(loaded, ids)
  }

  for parcel in parcels { print(report.walk(loaded, parcel)) }
}

fn find(loaded: Village, ids: [Text]) -> List<u32> {
  found = loaded.find_all(ids)
  ids.map(id => found.get(id) else fail Refusal { message: "nothing on the map has the id {id}" })
}

fn load(map: cli.File) -> Village {
  file = io.read(map.path())
  map_file.decode(file) catch e { fail Refusal { message: "{map.text()}: {e.message}" } }
}

type Stream = stdout | stderr

fn print(lines: [Text], stream: Stream = :stdout) {
  for line in lines { print_line(line, stream) }
}

// Names come from a file, so they mustn't be able to control the terminal.
fn print_line(line: Str, stream: Stream = :stdout) {
  safe = printf.replace_control_chars(line)
  match stream {
    :stdout => Console.print(safe)
    :stderr => io.print_error(safe)
  }
}
