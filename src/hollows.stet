// Follows the empty space. The outside is one body among the others, which is in every layer. So a
// hollow opens by joining it, and a hollow that ends without having joined it is sealed.

import ./bodies { Bodies, Change }
import ./regions { Regions }
import ./spaces { empty_regions, links_between, outside }
import ./spans { Span, is_solid_layer, is_tidy }

pub type Hollows { latest: Regions, bodies: Bodies }
  claim is_tidy(@latest.spans) and @latest.labels.size == @latest.spans.size

// The print comes off the plate, so all that's under the first layer is outside.
pub fn Hollows.new() -> Hollows {
  latest = empty_regions([], outside.layer)
  var bodies = Bodies()
  _ = bodies.advance(latest.shapes, [])
  Hollows { latest, bodies }
}

// Adds the space around the next layer's solid.
pub fn Hollows.advance(edit self, solid: [Span], layer: Size) -> List<Change> {
  proved require is_solid_layer(solid)

  above = empty_regions(solid, layer)
  links = links_between(@latest, above)
  changes = @bodies.advance(above.shapes, links)
  @latest = above
  changes
}
