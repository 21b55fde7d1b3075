// Puts the pieces that fit in one frame on pages together.
import ./drawing { Drawing }
import ./figure { Figure, Pose }
import ./geometry { V2 }
import ./packing { Spot, pack }

// `ways` are the piece's drawings that fit in the frame: lying down, standing up, or both.
pub data Small { piece: Int, ways: List<Drawing> }

// The pieces are in order.
pub data Sheet { pieces: List<Int>, picture: Drawing }

// Returns none if the piece has to be divided.
pub fn Small.of(piece: Int, shown: Figure, poses: [Pose], frame: V2) -> Small? {
  fitting = poses.filter(pose => pose.span.x <= frame.x and pose.span.y <= frame.y)
  best = [true, false].filter_map(is_lying => {
    fitting.filter(pose => (pose.span.x >= pose.span.y) == is_lying).min_by(pose => pose.area())
  })

  if best.is_empty() { return none }
  Small { piece, ways: best.map(pose => shown.turned(pose.turn).captioned(shown.padding())) }
}

// The sheets are in the order of their first pieces.
pub fn share(smalls: [Small], frame: V2) -> List<Sheet> {
  var sheets = Map<Int, Sheet>()
  for i, spot in arrange(smalls, frame) {
    edit sheet =
      sheets.get_or_insert(spot.sheet, Sheet { pieces: [], picture: Drawing { span: frame } })
    sheet.pieces.push(smalls[i].piece)
    sheet.picture.add(smalls[i].ways[spot.choice], spot.at)
  }

  sheets.values()
}

// Some pieces fit together only lying down, and others only standing up, so it tries each first.
fn arrange(smalls: [Small], frame: V2) -> List<Spot> {
  spans = smalls.map(small => small.ways.map(way => way.span))
  lying = pack(spans, frame)
  standing = pack(spans.map(ways => ways.reversed()), frame)
  if count_sheets(lying) <= count_sheets(standing) { return lying }
  List.filled_by(smalls.size, i => {
    Spot { ..standing[i], choice: spans[i].size - 1 - standing[i].choice }
  })
}

fn count_sheets(spots: [Spot]) -> Int { Set.of(spots.map(spot => spot.sheet)).size }
