// Inspects a resin print one layer at a time, for unsupported islands, long ledges, overloaded
// necks and hollows that would trap resin. Make an `Inspector`, push each layer from the build
// plate on, and finish.

pub module

import ./src/bodies { Bodies, Change }
import ./src/cavities { Print, an_empty_layer_seals_nothing, is_new_cavity }
import ./src/footings { Scene }
import ./src/hollows { Hollows }
import ./src/islands {
  an_island_is_an_unsupported_region, is_island, unsupported_regions_are_islands,
}
import ./src/ledges { find_ledges }
import ./src/loads
import ./src/necks { Necks }
import ./src/regions { Regions, is_region, solid_regions }
import ./src/shapes { describes, spot_of }
import ./src/spaces { outside }
import ./src/spans { covers, is_solid_layer, row_stride, solid_spans }
import ./src/spots { Spot, Spots }
import ./src/support { find_support, is_supported }
import ./src/weights { Weights }

pub type Run = spans.Run
pub type Cell = shapes.Cell
pub type Shape = shapes.Shape
pub type Join = bodies.Join
pub type Ledge = ledges.Ledge
pub type Neck = loads.Neck

// What the printer and the resin can manage.
pub data Settings {
  // How far a new piece may start from the solid of the layer below, in pixels from center to
  // center. At 0 it has to overlap that solid.
  overhang: u32,
  // How many cells may hang on each cell of a joint's area.
  max_load: u64,
  // How far a region may reach out from its footing, which is those of its pixels that are within
  // the overhang of the layer below. It's measured as the overhang is. With none, ledges aren't
  // looked for.
  max_ledge: u32? = none,
}

// Something that a layer has shown.
pub type Event =
  // A fault: a piece starts in midair. The shape is that of its first layer.
  | unsupported_start(Shape)
  // A fault: some of a region is further than `max_ledge` from its footing.
  | ledge(Ledge)
  // A fault: a piece that started in midair has ended, without ever joining one on the plate.
  | loose_piece(Shape)
  // Two pieces became one. It stands on the plate if `into` is in layer 0.
  | pieces_joined(Join)
  // A fault: with this layer, more hangs on a joint than `max_load` allows.
  | overloaded_neck(Neck)
  // A fault: this layer has closed a hollow that has no way out, and so traps resin.
  | sealed_cavity(Shape)
  // A hollow that was walled in until this layer now leads outside. The shape is what lies below.
  | hollow_opened(Shape)
  // Two hollows became one, which is still walled in.
  | hollows_joined(Join)

// A layer's events come in the order of their stages.
spec fn stage_of(event: Event) -> Int {
  match event {
    :unsupported_start(_) => 0
    :ledge(_) => 1
    :loose_piece(_) | :pieces_joined(_) => 2
    :overloaded_neck(_) => 3
    :sealed_cavity(_) | :hollow_opened(_) | :hollows_joined(_) => 4
  }
}

spec fn are_in_order(events: [Event]) -> Bool {
  every i in 1..events.size { stage_of(events[i - 1]) <= stage_of(events[i]) }
}

spec fn ledges_among(events: [Event]) -> [Ledge] {
  claim every event in events {
    if event is :ledge(ledge) { result.has(ledge) }
  }

  last = events.last() else return []
  earlier = ledges_among(events[..events.size - 1])
  if last is :ledge(ledge) { earlier + [ledge] } else { earlier }
}

spec fn reports_new_cavities(events: [Event], before: Print, after: Print) -> Bool {
  opaque
  all_are_real = every event in events {
    if event is :sealed_cavity(shape) {
      any spots: Spots {
        is_new_cavity(spots, before, after) and describes(shape, spots)
      }
    }
  }

  none_is_missed = every spots: Spots {
    if is_new_cavity(spots, before, after) {
      any event in events {
        event is :sealed_cavity(shape) and spots.has(spot_of(shape.first))
      }
    }
  }

  none_is_repeated = every j in 0..events.size {
    every i in 0..j {
      if events[i] is :sealed_cavity(a) and events[j] is :sealed_cavity(b) { a.first != b.first }
    }
  }

  all_are_real and none_is_missed and none_is_repeated
}

// Follows one print. It keeps the latest layer, and a summary of what that layer is connected to.
pub type Inspector {
  settings: Settings,
  layer: Size = 0,
  solid: Regions = Regions {},
  pieces: Bodies = Bodies(),
  hollows: Hollows = Hollows(),
  necks: Necks = Necks(),
  weights: Weights = Weights(),
}
  claim is_solid_layer(@solid.spans) and @hollows.print.layers.size == @layer

export fn Inspector.new(settings: Settings) -> Inspector {
  claim result.settings == settings and result.layer == 0

  Inspector { settings }
}

// Takes the next layer's solid pixels, and returns what that layer shows. The runs may come in any
// order, and may overlap. Push an empty layer too, as an empty list.
export fn Inspector.push_layer(edit self, runs: [Run]) -> List<Event> {
  // The layer that's judged, and kept for the next call, is the one that was pushed.
  claim @layer == old @layer + 1 and @settings == old @settings
  claim every at: Int {
    covers(@solid.spans, at) == any run in runs {
      run.y * row_stride + run.start <= at < run.y * row_stride + run.end
    }
  }

  // Each island is reported with its exact shape, and nothing else is called unsupported.
  spec below = old @solid.spans
  claim every spots: Spots {
    if is_island(spots, @solid.spans, below, old @layer, @settings.overhang) {
      any event in result {
        event is :unsupported_start(shape) and spots.has(spot_of(shape.first))
      }
    }
  }

  claim every event in result {
    if event is :unsupported_start(shape) {
      any spots: Spots {
        is_island(spots, @solid.spans, below, old @layer, @settings.overhang)
          and describes(shape, spots)
      }
    }
  }

  // Each region that has a ledge gets one report, with its exact shape and its props, and nothing
  // else is called a ledge.
  claim @solid.is_divided(old @layer)
  claim if @settings.max_ledge is some(max_ledge) {
    Scene {
      below,
      above: @solid,
      layer: old @layer,
      overhang: @settings.overhang,
      max_ledge,
    }.is_reported_by(ledges_among(result))
  } else {
    ledges_among(result).size == 0
  }

  // Each cavity that this layer closes is reported once, with its exact shape, and nothing else is
  // called sealed.
  claim @hollows.print == (old @hollows.print).with_layer(@solid.spans)
  claim reports_new_cavities(result, old @hollows.print, @hollows.print)

  claim every event in result {
    if event is :overloaded_neck(neck) { neck.load > @settings.max_load * neck.joint.volume }
  }

  claim are_in_order(result)

  solid = solid_regions(solid_spans(runs), @layer)
  proof if @layer > 0 {
    unsupported_regions_are_islands(solid, @solid.spans, @layer, @settings.overhang)
  }

  prove every spots: Spots {
    if is_island(spots, solid.spans, @solid.spans, @layer, @settings.overhang) {
      @layer > 0 and any region, shape in solid.shapes {
        spots.has(spot_of(shape.first))
          and not is_supported(region, solid, @solid.spans, @settings.overhang)
      }
    }
  } by {
    an_island_is_an_unsupported_region(spots, solid, @solid.spans, @layer, @settings.overhang)
  }

  support = find_support(@solid, solid, @layer, @settings.overhang)
  ledges = match @settings.max_ledge {
    some(max_ledge) => find_ledges(@solid.spans, solid, @layer, @settings.overhang, max_ledge)
    none => []
  }

  // A fine pattern takes the most memory from here on, so the layer below is let go first, and the
  // joints as soon as they're done with.
  @solid = solid

  // What hangs on this layer's joints is each island as it was before the layer. So they have to be
  // weighed before the pieces advance, which adds to them and numbers them anew.
  @weights.hang(@pieces, support.joints, @settings.max_load)
  pieces = @pieces.advance(@solid.shapes, support.joints.keys())
  var necks = @necks.advance(@solid.shapes, support.joints, @layer, @settings.max_load)
  necks.append(@weights.follow(pieces, @settings.max_load))
  _ = take support.joints
  hollows = @hollows.advance(@solid.spans, @layer)

  var events = solid_events(@solid.shapes, support.is_held, ledges, pieces, necks)
  add_hollow_events(edit events, hollows)

  @layer += 1
  events
}

// Ends the print, and returns what's shown by there being nothing above the last layer.
export fn Inspector.finish(take self) -> List<Event> {
  claim every event in result {
    match event {
      :unsupported_start(_) | :ledge(_) | :sealed_cavity(_) => false
      :overloaded_neck(neck) => neck.load > @settings.max_load * neck.joint.volume
      else => true
    }
  }

  claim are_in_order(result)

  prove every spots: Spots {
    not is_new_cavity(spots, @hollows.print, @hollows.print.with_layer([]))
  } by {
    an_empty_layer_seals_nothing(spots, @hollows.print)
  }

  spec before = @hollows.print
  events = @push_layer([])
  prove @solid.spans.size == 0 by {
    if @solid.spans.size > 0 { prove covers(@solid.spans, @solid.spans[0].start) }
  }

  prove every spots: Spots {
    every spot: Spot {
      not (spots.has(spot) and is_region(spots, @solid.spans, before.layers.size))
    }
  }

  prove every event in events { event is not :sealed_cavity(_) }
  prove ledges_among(events).size == 0

  events
}

fn solid_events(
  regions: [Shape],
  is_held: [Bool],
  take ledges: List<Ledge>,
  pieces: [Change],
  necks: [Neck],
) -> List<Event> {
  proved require is_held.size == regions.size
  claim are_in_order(result) and ledges_among(result) == old ledges
  claim every i, region in regions { is_held[i] or result.has(:unsupported_start(region)) }

  claim every event in result {
    match event {
      :unsupported_start(shape) => any i, region in regions { not is_held[i] and region == shape }
      :overloaded_neck(neck) => necks.has(neck)
      :ledge(_) => true
      else => stage_of(event) == 2
    }
  }

  var events = List<Event>()
  for i, region in regions {
    invariant ledges_among(events).size == 0

    if not is_held[i] { events.push(:unsupported_start(region)) }
  }

  for done, ledge in take ledges {
    invariant ledges_among(events) == (old ledges)[..done]

    events.push(:ledge(ledge))
  }

  for change in pieces {
    invariant are_in_order(events) and every event in events { stage_of(event) <= 2 }

    match change {
      :joined(join) => events.push(:pieces_joined(join))
      :ended(piece) => if piece.first.layer > 0 { events.push(:loose_piece(piece)) }
    }
  }

  for neck in necks { events.push(:overloaded_neck(neck)) }

  events
}

spec fn tells_of(event: Event, change: Change) -> Bool {
  if change is :ended(hollow) {
    event == :sealed_cavity(hollow)
  } else {
    event is :hollow_opened(_) | :hollows_joined(_)
  }
}

fn add_hollow_events(edit events: List<Event>, changes: [Change]) {
  spec count = old events.size

  claim events.size == count + changes.size and ledges_among(events) == ledges_among(old events)
  claim every i in 0..count { events[i] == (old events)[i] }
  claim every i in count..events.size { tells_of(events[i], changes[i - count]) }

  for change in changes { events.push(hollow_event(change)) }
}

fn hollow_event(change: Change) -> Event {
  match change {
    :joined(join) if join.into == outside => :hollow_opened(join.part)
    :joined(join) => :hollows_joined(join)
    :ended(hollow) => :sealed_cavity(hollow)
  }
}
