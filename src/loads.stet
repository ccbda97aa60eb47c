// Weighs the load on a joint.

import ./joints { Joint }
import ./shapes { Shape }

// A joint, and what hangs on it.
pub data Neck {
  // The cells just above the joint, so its volume is the joint's area. It may be in several places
  // that share the load, such as two ankles.
  joint: Shape,
  // How many cells nothing else holds, with the joint's own. Later layers may add more. If an
  // island hangs under the joint, it's just the island's cells that are below it.
  load: Int,
}

// How many more cells a joint of this area can carry.
pub fn spare_load(area: Int, load: Int, max_load: u64) -> i128 { i128(max_load) * area - load }

pub fn overloaded_neck(joint: Joint, load: Int, max_load: u64) -> Neck? {
  if spare_load(joint.area, load, max_load) < 0 {
    Neck { joint: joint.shape(), load }
  } else {
    none
  }
}
