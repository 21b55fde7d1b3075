// Points on the model and on paper. Every length is in millimeters.
import vectors

pub type V2 = vectors.Vec2<F64>
pub type V3 = vectors.Vec3<F64>

pub fn v2(x: F64, y: F64) -> V2 { V2 { x, y } }

pub fn v3(x: F64, y: F64, z: F64) -> V3 { V3 { x, y, z } }

// Points out of the side from which the corners run counterclockwise. Its length is the area.
pub fn area_vector(a: V3, b: V3, c: V3) -> V3 { (b - a).cross(c - a) * 0.5 }
