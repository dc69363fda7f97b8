// Writes the tables that tests build their villages from.
import ./geometry { Distance }
import ./mapping
import ./survey
import ./village { Village }

pub const header = "id,kind,owner,address,outline\n"

// The points of a line. If it's a ring, the first isn't there again at the end.
pub type Line = List<(F64, F64)>

pub data Row {
  id: Text,
  is_lane: Bool = false,
  owner: Text = "Al",
  address: Text = "",
  outline: Text,
}

pub fn table_of(rows: [Row]) -> Text {
  lines = rows.map(row => {
    kind = if row.is_lane { "lane" } else { "lot" }
    "{row.id},{kind},{row.owner},{row.address},\"{row.outline}\"\n"
  })

  header + lines.join("")
}

pub fn village_of(rows: [Row], snap_distance: Distance = 0.01) -> Village {
  mapping.build(survey.parse(table_of(rows)), snap_distance)
}

pub fn parcel_with_id(village: Village, id: Str) -> u32? {
  u32(try village.parcels.find_where(parcel => parcel.id == id))
}

pub fn polygon(ring: Line) -> Text { "POLYGON ({ring_text(ring)})" }

// Each part has its outer ring, and then its holes.
pub fn multipolygon(parts: [List<Line>]) -> Text {
  polygons = parts.map(rings => "({rings.map(ring => ring_text(ring)).join(", ")})")
  "MULTIPOLYGON ({polygons.join(", ")})"
}

fn ring_text(ring: Line) -> Text {
  points = (ring + ring[..1]).map(((x, y)) => "{x} {y}")
  "({points.join(", ")})"
}

// A rectangle, from one corner to the opposite one.
pub fn rectangle(x: F64, y: F64, far_x: F64, far_y: F64) -> Line {
  [(x, y), (far_x, y), (far_x, far_y), (x, far_y)]
}

// Turns a line about the origin, by an angle in radians.
pub fn turned(line: Line, angle: F64) -> Line {
  line.map(((x, y)) => (x * angle.cos() - y * angle.sin(), x * angle.sin() + y * angle.cos()))
}
