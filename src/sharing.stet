// Puts the pieces that fit in one frame on pages together.
import ./drawing { Drawing, has_cut }
import ./figure { Figure, Pose }
import ./geometry { V2 }
import ./packing { Spot, pack }

// `ways` are the piece's drawings that fit in the frame: lying down, standing up, or both.
pub data Small { piece: Int, ways: List<Drawing> }

pub spec fn Small.has_cut(self) -> Bool { @ways.any(way => has_cut(way.shapes)) }

// The pieces are in order.
pub data Sheet { pieces: List<Int>, picture: Drawing }

// Returns none if the piece has to be divided.
pub fn Small.of(piece: Int, shown: Figure, poses: [Pose], frame: V2) -> Small? {
  claim if result is some(small) {
    small.piece == piece and if small.has_cut() { has_cut(shown.shapes) }
  }

  fitting = poses.filter(pose => pose.span.x <= frame.x and pose.span.y <= frame.y)
  best = [true, false].filter_map(is_lying => {
    fitting.filter(pose => (pose.span.x >= pose.span.y) == is_lying).min_by(pose => pose.area())
  })

  if best.is_empty() { return none }
  Small { piece, ways: best.map(pose => shown.turned(pose.turn).captioned(shown.padding())) }
}

// The sheets are in the order of their first pieces.
pub fn share(smalls: [Small], frame: V2) -> List<Sheet> {
  claim result.all(sheet => sheet.cuts_only_for(smalls))

  spots = arrange(smalls, frame)
  indexes = List.filled_by(smalls.size, i => i)
  indexes.group_by(i => spots[i].sheet).values().map(mates => sheet_of(smalls, mates, spots, frame))
}

// It has a line to cut along only if one of its pieces does.
pub spec fn Sheet.cuts_only_for(self, smalls: [Small]) -> Bool {
  not has_cut(@picture.shapes) or smalls.any(small => small.has_cut() and @pieces.has(small.piece))
}

fn sheet_of(smalls: [Small], mates: [Int], spots: [Spot], frame: V2) -> Sheet {
  claim result.cuts_only_for(smalls)

  var picture = Drawing { span: frame }
  for i in mates { picture.add(smalls[i].ways[spots[i].choice], spots[i].at) }

  Sheet { pieces: mates.map(i => smalls[i].piece), picture }
}

// Some pieces fit together only lying down, and others only standing up, so it tries each first.
fn arrange(smalls: [Small], frame: V2) -> List<Spot> {
  spans = smalls.map(small => small.ways.map(way => way.span))
  lying = pack(spans, frame)
  standing = pack(spans.map(ways => ways.reversed()), frame)
  if count_sheets(lying) <= count_sheets(standing) { return lying }
  List.filled_by(smalls.size, i => {
    Spot { ..standing[i], choice: spans[i].size - 1 - standing[i].choice }
  })
}

fn count_sheets(spots: [Spot]) -> Int { Set.of(spots.map(spot => spot.sheet)).size }
