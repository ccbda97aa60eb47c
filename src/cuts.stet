// Keeps those of a limb's cuts that a report may yet need. src/necks.stet says what a limb is.

import ./joints { Joint }
import ./loads { Neck, overloaded_neck, spare_load }
import ./shapes { Shape, combined }

// One way for a limb to break: the joint that would give way, and the load that would fall.
data Cut {
  // A piece that's floating hangs on no joint at all.
  joint: Joint?,
  load: Int = 0,
  // How much of the joint is in limbs that have had a neck reported.
  reported_area: Int = 0,
}

fn Cut.area(self) -> Int { @joint?.area else 0 }

fn Cut.spare_load(self, max_load: u64) -> i128 { spare_load(@area(), @load, max_load) }

// A floating cut has no joint to blame, and its piece was reported when it started.
fn Cut.overloaded_neck(self, max_load: u64) -> Neck? {
  if @joint is some(joint) { overloaded_neck(joint, @load, max_load) } else { none }
}

// Whether a cut may still be reported goes by its reported area.
type Kind =
  // None of its joint is in a limb that has had a report.
  | unreported
  // Some is, but more than half isn't. So it may still be reported.
  | shared
  // Half or more is, so another report would say little that's new.
  | reported

fn Cut.kind(self) -> Kind {
  if @reported_area == 0 { return :unreported }
  is_mostly_unreported = 2 * i128(@reported_area) < @area()
  if is_mostly_unreported { :shared } else { :reported }
}

// Two cuts that have to give way together.
fn Cut.beside(self, other: Cut) -> Cut {
  joint = if @joint is some(a) and other.joint is some(b) {
    some(Joint(combined(a.shape(), b.shape())))
  } else {
    @joint else other.joint
  }

  Cut { joint, load: @load + other.load, reported_area: @reported_area + other.reported_area }
}

fn Cut.is_weaker(self, other: Cut, max_load: u64) -> Bool {
  @spare_load(max_load) < other.spare_load(max_load)
}

// The cut that will give way first, or the lower one if they tie.
fn weaker(lower: Cut?, upper: Cut?, max_load: u64) -> Cut? {
  a = lower else return upper
  b = upper else return lower
  if b.is_weaker(a, max_load) { b } else { a }
}

// What's kept of one limb: its weakest cut, and the next in line if a report has covered some of
// that one. A report covers all of its limb so far, so those are cuts that have come since.
//
//   If `weakest` is   `unreported` holds           `shared` holds
//   unreported        nothing                      nothing
//   shared            the weakest unreported cut   nothing
//   reported          the weakest unreported cut   the weakest shared cut
//
// A box is also empty if the limb has no such cut. They're boxes because most limbs need neither.
pub type Cuts {
  // It's kept even once it's reported, for the limbs that may come to share its load.
  weakest: Cut,
  unreported: Box<Cut>? = none,
  shared: Box<Cut>? = none,
}
  claim @unreported is none or @weakest.kind() != :unreported
  claim @shared is none or @weakest.kind() == :reported

// A limb that's just one joint so far.
pub fn Cuts.at(joint: Shape) -> Cuts { Cuts { weakest: Cut { joint: Joint(joint) } } }

// The start of a piece that rests on nothing.
pub fn Cuts.floating() -> Cuts { Cuts { weakest: Cut { joint: none } } }

fn Cuts.weakest_unreported(self) -> Cut? {
  if @weakest.kind() == :unreported { @weakest } else { @unreported?.value }
}

fn Cuts.weakest_shared(self) -> Cut? {
  if @weakest.kind() == :shared { @weakest } else { @shared?.value }
}

// Lengthens the limb by the one that stands on it.
pub fn Cuts.add_upper(edit self, upper: Cuts, max_load: u64) {
  is_upper_weaker = upper.weakest.is_weaker(@weakest, max_load)
  kind = if is_upper_weaker { upper.weakest.kind() } else { @weakest.kind() }

  var unreported: Cut? = none, shared: Cut? = none
  if kind != :unreported {
    unreported = weaker(@weakest_unreported(), upper.weakest_unreported(), max_load)
  }

  if kind == :reported {
    shared = weaker(@weakest_shared(), upper.weakest_shared(), max_load)
  }

  if is_upper_weaker { @weakest = upper.weakest }
  store(edit @unreported, unreported)
  store(edit @shared, shared)
}

// The cuts of two limbs that have come to share a load.
pub fn Cuts.beside(self, other: Cuts) -> Cuts {
  weakest = @weakest.beside(other.weakest)
  if weakest.kind() == :unreported { return Cuts { weakest } }

  unreported = boxed_pair(@weakest_unreported(), other.weakest_unreported())
  if weakest.kind() == :shared { return Cuts { weakest, unreported } }

  Cuts { weakest, unreported, shared: @shared_beside(other) else other.shared_beside(self) }
}

// A shared cut is still shared beside an unreported one, so a limb that has had no report doesn't
// hide it.
fn Cuts.shared_beside(self, other: Cuts) -> Box<Cut>? {
  if other.weakest.kind() != :unreported { return none }
  boxed_pair(@weakest_shared(), other.weakest)
}

fn boxed_pair(left: Cut?, right: Cut?) -> Box<Cut>? { Box.of((try left).beside(try right)) }

pub fn Cuts.add_load(edit self, load: Int) {
  @weakest.load += load
  if edit @unreported is some(cut) { cut.load += load }
  if edit @shared is some(cut) { cut.load += load }
}

// Returns the limb's neck, if it has one to report.
pub fn Cuts.report(edit self, max_load: u64) -> Neck? {
  claim if result is some(neck) { neck.load > max_load * neck.joint.volume }

  cut = try weaker(@weakest_shared(), @weakest_unreported(), max_load)
  neck = try cut.overloaded_neck(max_load)

  // Whichever cut the neck is in, the report covers all of the limb so far, or one thin stretch
  // would be reported for each of its layers. So no cut is next in line, and the weakest is covered
  // like the rest.
  self = Cuts { weakest: Cut { ..@weakest, reported_area: @weakest.area() } }
  neck
}

// Returns these cuts without copying their boxes, for a limb that won't be read again.
pub fn Cuts.move_out(edit self) -> Cuts {
  Cuts { weakest: @weakest, unreported: @unreported.take(), shared: @shared.take() }
}

// Uses the same box again if it can, since this is done for each limb in each layer.
fn store(edit slot: Box<Cut>?, cut: Cut?) {
  if cut is some(new) and edit slot is some(box) {
    box.value = new
  } else {
    slot = cut.map(new => Box.of(new))
  }
}
