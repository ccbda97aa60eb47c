// Keeps those of a limb's cuts that a report may yet need. src/necks.stet says what a limb is.

import ./joints { Joint }
import ./loads { Neck, overloaded_neck, spare_load }
import ./shapes { Shape, combined }

// One way for a limb to break: the joint that would give way, and the load that would fall.
data Cut {
  // A piece that's floating hangs on no joint at all.
  joint: Joint?,
  load: Int = 0,
  // How much of the joint is in limbs that have had a neck reported.
  reported_area: Int = 0,
}

fn Cut.area(self) -> Int { @joint?.area else 0 }

fn Cut.spare_load(self, max_load: u64) -> i128 { spare_load(@area(), @load, max_load) }

// Two cuts that have to give way together.
fn Cut.beside(self, other: Cut) -> Cut {
  joint = if @joint is some(a) and other.joint is some(b) {
    some(Joint(combined(a.shape(), b.shape())))
  } else {
    @joint else other.joint
  }

  Cut { joint, load: @load + other.load, reported_area: @reported_area + other.reported_area }
}

// The cut that will give way first, or the lower one if they tie.
fn weaker(lower: Cut?, upper: Cut?, max_load: u64) -> Cut? {
  a = lower else return upper
  b = upper else return lower
  if b.spare_load(max_load) < a.spare_load(max_load) { b } else { a }
}

// What's kept of one limb. Until some of its weakest cut is reported, that's the only one that
// matters, so the others are boxed.
pub type Cuts {
  // It's kept even once it's reported, for the limbs that may come to share its load.
  weakest: Cut,
  // The weakest of those that no report has covered. A report covers all of its limb so far.
  unreported: Box<Cut>? = none,
  // The weakest of those that have a reported joint as less than half of their area.
  shared: Box<Cut>? = none,
}

pub fn Cuts.new(joint: Shape?) -> Cuts {
  Cuts { weakest: Cut { joint: joint.map(shape => Joint(shape)) } }
}

fn Cuts.weakest_unreported(self) -> Cut? {
  if @weakest.reported_area == 0 { @weakest } else { @unreported?.value }
}

fn Cuts.weakest_shared(self) -> Cut? {
  if 0 < 2 * @weakest.reported_area < @weakest.area() { @weakest } else { @shared?.value }
}

// Lengthens the limb by the one that it stands on.
pub fn Cuts.add_lower(edit self, take lower: Cuts, max_load: u64) {
  unreported = weaker(lower.weakest_unreported(), @weakest_unreported(), max_load)
  shared = weaker(lower.weakest_shared(), @weakest_shared(), max_load)
  if lower.weakest.spare_load(max_load) <= @weakest.spare_load(max_load) { self = lower }
  if @weakest.reported_area > 0 {
    store(edit @unreported, unreported)
    store(edit @shared, shared)
  }
}

// The cuts of two limbs that have come to share a load.
pub fn Cuts.beside(self, other: Cuts) -> Cuts {
  weakest = @weakest.beside(other.weakest)
  if weakest.reported_area == 0 { return Cuts { weakest } }

  // A side that has had no report doesn't hide the other's shared cut.
  shared = match (@weakest.reported_area, other.weakest.reported_area) {
    (_, 0) => boxed_pair(@weakest_shared(), other.weakest)
    (0, _) => boxed_pair(@weakest, other.weakest_shared())
    else => none
  }

  Cuts {
    weakest,
    unreported: boxed_pair(@weakest_unreported(), other.weakest_unreported()),
    shared,
  }
}

fn boxed_pair(left: Cut?, right: Cut?) -> Box<Cut>? { Box.of((try left).beside(try right)) }

pub fn Cuts.add_load(edit self, load: Int) {
  @weakest.load += load
  if edit @unreported is some(cut) { cut.load += load }
  if edit @shared is some(cut) { cut.load += load }
}

// Returns the limb's neck, if it has one to report, and counts all of the limb as reported.
pub fn Cuts.report(edit self, max_load: u64) -> Neck? {
  claim if result is some(neck) { neck.load > max_load * neck.joint.volume }

  cut = try weaker(@weakest_shared(), @weakest_unreported(), max_load)

  // A floating cut has no joint to blame, and its piece was reported when it started.
  neck = try overloaded_neck(try cut.joint, cut.load, max_load)
  self = Cuts { weakest: Cut { ..@weakest, reported_area: @weakest.area() } }
  neck
}

// Uses the same box again if it can, since this is done for each limb in each layer.
fn store(edit slot: Box<Cut>?, cut: Cut?) {
  if cut is some(new) and edit slot is some(box) {
    box.value = new
  } else {
    slot = cut.map(new => Box.of(new))
  }
}
