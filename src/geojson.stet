// Describes the points and lines as GeoJSON features (RFC 7946).
import format { Flat }
import json { Json }
import ./field_code { FieldCode }
import ./joins { Opening }
import ./lines { Line }
import ./survey { Point, Position }

data PointGeometry { kind: Text = "Point", coordinates: [F64; 2] }
data LineGeometry { kind: Text = "LineString", coordinates: List<[F64; 2]> }

data PointProperties {
  cable: Text?,
  utility: Text?,
  row: Int,
  id: Text?,
  code: Text,
  signal_lost: Bool,
  depth: F64?,
  depth_unit: Text?,
  extras: Flat<ExtraProperties>,
}

// A Point leaves out those that it doesn't have, where its other properties would be null.
data ExtraProperties { object: Text?, object_type: Text?, poor_fix: Bool? }

// `rows` and `depths` have an item for each of the line's positions. A depth isn't a third
// coordinate, since that can't be left out of some positions, and viewers interpolate it.
data LineProperties {
  cable: Text,
  utility: Text,
  begins: Beginning,
  ends: Ending,
  branches_from: Text?,
  rows: List<Int>,
  depths: List<F64?>,
  depth_unit: Text?,
}

type Beginning = start | after_gap | branch

// A line is left `open` if the survey stops before its cable's end code.
type Ending = end | signal_lost | open

data PointFeature { kind: Text = "Feature", geometry: PointGeometry, properties: PointProperties }
data LineFeature { kind: Text = "Feature", geometry: LineGeometry, properties: LineProperties }

PointFeature is Json { kind as "type" }
LineFeature is Json { kind as "type" }
PointGeometry is Json { kind as "type" }
LineGeometry is Json { kind as "type" }
PointProperties is Json { writes_null = true }
ExtraProperties is Json
LineProperties is Json { writes_null = true }

// Passes a FeatureCollection to `add` in pieces, with each feature on a line of its own. The points
// come last, so that a viewer draws them on top.
pub fn write<E>(points: [Point], all_lines: [Line], depth_unit: Text?, add: fn([u8]) fails E) {
  proved require survey.has_one_utility_per_cable(points)
  proved require every line in all_lines { line.is_stretch(points) }

  add(`{"type":"FeatureCollection","features":[`)
  var separator: Str = "\n"
  for line in all_lines {
    feature = line_feature(points, line, depth_unit) else continue
    add("{separator}{json.encode(feature)}")
    separator = ",\n"
  }

  for point in points {
    add("{separator}{json.encode(point_feature(point, depth_unit))}")
    separator = ",\n"
  }

  add("\n]}\n")
}

spec fn is_at(coordinates: [F64; 2], point: Point) -> Bool {
  identical(coordinates[0], point.position.longitude)
    and identical(coordinates[1], point.position.latitude)
}

fn point_feature(point: Point, depth_unit: Text?) -> PointFeature {
  claim is_at(result.geometry.coordinates, point)
  claim identical(result.properties.depth, point.code.depth)
  claim result.properties.depth_unit == depth_unit
  claim result.properties.signal_lost == point.code.loses_signal
  claim result.properties.cable == point.code.cable?.name
    and result.properties.utility == point.code.cable?.utility
  claim result.properties.row == point.row
    and result.properties.id == point.id
    and result.properties.code == point.typed_code
  claim result.properties.extras.value.object == point.code.object?.name
    and result.properties.extras.value.object_type == point.code.object?.object_type
  claim result.properties.extras.value.poor_fix
    == if point.code.is_poor_fix { some(true) } else { none }

  object = point.code.object
  PointFeature {
    geometry: PointGeometry { coordinates: coordinates_of(point.position) },
    properties: PointProperties {
      cable: point.code.cable?.name,
      utility: point.code.cable?.utility,
      row: point.row,
      id: point.id,
      code: point.typed_code,
      signal_lost: point.code.loses_signal,
      depth: point.code.depth,
      depth_unit,
      extras: Flat(ExtraProperties {
        object: object?.name,
        object_type: object?.object_type,
        poor_fix: if point.code.is_poor_fix { true } else { none },
      }),
    },
  }
}

// Whether the line is labeled with the cable and utility of each of its own points.
spec fn LineProperties.identifies(self, points: [Point], line: Line) -> Bool {
  require line.is_stretch(points)

  every at in line.points {
    points[at].code.cable is some(own) and own.name == @cable and own.utility == @utility
  }
}

// Whether `ends` says how the line stops. It's the map's warning that the cable may go on.
spec fn LineProperties.tells_ending(self, points: [Point], line: Line) -> Bool {
  require line.is_stretch(points)

  last = line.points[line.points.size - 1]
  is_lost = (any at in line.points { points[at].code.loses_signal })
    or any loss in last + 1..points.size { joins.is_cut(points, last, loss) }
  is_ended = any at in line.points { points[at].code.is_end }
  match @ends {
    :signal_lost => is_lost
    :end => is_ended and not is_lost
    :open => not is_ended and not is_lost and every later in last + 1..points.size {
      if points[later].is_on(@cable) {
        points[later].code.is_poor_fix and not points[later].code.loses_signal
      }
    }
  }
}

// Whether `begins` and `branches_from` agree with the code of the line's first point.
spec fn LineProperties.tells_beginning(self, points: [Point], line: Line) -> Bool {
  require line.is_stretch(points)

  first = line.points[0]
  match @begins {
    :start => joins.is_right_opening(points, first, :start) and @branches_from is none
    :after_gap => joins.is_right_opening(points, first, :after_gap) and @branches_from is none
    :branch => any junction in 0..first {
      joins.is_branch(points, junction, first)
        and if points[junction].code.cable is some(parent) {
          @branches_from == parent.name
        } else {
          points[junction].code.object is some(asset) and @branches_from == asset.name
        }
    }
  }
}

// Returns none for a lone point, since a LineString needs two positions.
fn line_feature(points: [Point], line: Line, depth_unit: Text?) -> LineFeature? {
  spec drawn = line.path()
  proved require survey.has_one_utility_per_cable(points) and line.is_stretch(points)
  claim (result is none) == (drawn.size < 2)
  claim if result is some(feature) {
    feature.geometry.coordinates.size == drawn.size
      and every step, at in drawn { is_at(feature.geometry.coordinates[step], points[at]) }
  }

  // Each position has the depth of its own point, apart from a junction, which has none.
  claim if result is some(feature) {
    feature.properties.depths.size == drawn.size and every step, at in drawn {
      if step == 0 and line.opening is :branch(_) {
        feature.properties.depths[step] is none
      } else {
        identical(feature.properties.depths[step], points[at].code.depth)
      }
    }
  }

  // A depth that was measured at an object with no cable is on no line.
  claim if result is some(feature) {
    every step, at in drawn {
      if points[at].code.cable is none { feature.properties.depths[step] is none }
    }
  }

  // With the claims above, this keeps a poor fix's position and depth off the line.
  claim every at in drawn { not points[at].code.is_poor_fix }

  claim if result is some(feature) {
    feature.properties.rows.size == drawn.size
      and every step, at in drawn { feature.properties.rows[step] == points[at].row }
  }

  claim if result is some(feature) {
    feature.properties.identifies(points, line)
      and feature.properties.tells_beginning(points, line)
      and feature.properties.tells_ending(points, line)
      and feature.properties.depth_unit == depth_unit
  }

  path = line.path()
  if path.size < 2 { return none }

  last = points[path[path.size - 1]]
  cable = last.code.cable else panic("a line's own points are on its cable")
  LineFeature {
    geometry: LineGeometry { coordinates: path.map(at => coordinates_of(points[at].position)) },
    properties: LineProperties {
      cable: cable.name,
      utility: cable.utility,
      begins: beginning(line.opening),
      ends: ending(line, last.code),
      branches_from: if line.opening is :branch(at) { parent_name(points[at].code) } else { none },
      rows: path.map(at => points[at].row),
      depths: depths_along(points, line),
      depth_unit,
    },
  }
}

// An asset on a cable is just a point of that cable, so only one with no cable is the parent.
fn parent_name(junction: FieldCode) -> Text? { junction.cable?.name else junction.object?.name }

// A depth at a junction was measured on the parent, so the branch doesn't inherit it.
fn depths_along(points: [Point], line: Line) -> List<F64?> {
  var depths = line.points.map(at => points[at].code.depth)
  if line.opening is :branch(_) { depths.insert(0, none) }
  depths
}

table beginning(opening: Opening) -> Beginning {
  :start     => :start
  :after_gap => :after_gap
  :branch(_) => :branch
}

// A loss outranks an end code, since it warns that the cable may go on.
fn ending(line: Line, last: FieldCode) -> Ending {
  if last.loses_signal or line.is_cut { :signal_lost } else if last.is_end { :end } else { :open }
}

fn coordinates_of(position: Position) -> [F64; 2] { [position.longitude, position.latitude] }
