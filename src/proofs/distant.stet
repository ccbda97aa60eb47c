// Lemmas about distances, and about bands of rows.

part of distant

proof fn near_by_gap(at: Int, source: Span, radius: Int) {
  require in_one_row(source), source.start < source.end, is_pixel(at)
  claim is_near(at, [source], radius) == (squared_gap(pixel_span(at), source) <= radius * radius)

  reach_by_gaps(pixel_span(at), [source], radius)
}

proof fn margin_is_exact(across: Int, down: Int, margin: Int, rows_apart: Int, radius: Int) {
  require across >= 0, margin >= 0, rows_apart >= 0
  require margin * margin <= radius * radius - rows_apart * rows_apart < (margin + 1) * (margin + 1)
  claim if across <= margin and down.abs() <= rows_apart {
    across * across + down * down <= radius * radius
  }

  claim if across > margin and down.abs() >= rows_apart {
    across * across + down * down > radius * radius
  }
}

proof fn own_row_is_near(at: Int, sources: [Span], radius: Int) {
  require is_pixel(at), are_sources(sources), radius >= 0
  claim if is_masked(at, sources, min(radius, max_side)) {
    is_near(at, sources, radius)
  } else {
    radius > 0 or not is_near(at, sources, radius)
  }

  margin = min(radius, max_side)
  prove every source in sources {
    if source.start - margin <= at < source.end + margin {
      is_near(at, [source], radius)
    } else {
      radius > 0 or not is_near(at, [source], radius)
    }
  } by {
    near_by_gap(at, source, radius)
    if source.start - margin <= at < source.end + margin {
      prove source.start / row_stride == at / row_stride
    }
  }
}

pub proof fn halves_cover(band: [Span], half: Int) {
  require is_solid_layer(band), 0 <= half <= band.size
  claim is_solid_layer(band[..half]) and is_solid_layer(band[half..])
  claim every at: Int {
    covers(band, at) == (covers(band[..half], at) or covers(band[half..], at))
  }
}

proof fn appending_later_spans(earlier: [Span], later: [Span], band: [Span]) {
  require is_solid_layer(earlier), is_solid_layer(later), is_solid_layer(band), band.size > 0
  require every span in earlier { span.end < band[0].start }
  require every at: Int {
    if covers(later, at) { covers(band, at) }
  }

  claim is_solid_layer(earlier + later)
  claim every span in later { span.end <= band[band.size - 1].end }
  claim every at: Int {
    covers(earlier + later, at) == (covers(earlier, at) or covers(later, at))
  }

  prove every span in later { covers(later, span.start) and covers(later, span.end - 1) }
}
