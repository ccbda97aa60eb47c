// Lets a test draw its layers, or list their pixels.

import /src/spans { Run, Span, pixel_span, union_of }

pub fn pixel_run(y: Int, x: Int) -> Run { Run { y: u32(y), start: u32(x), end: u32(x + 1) } }

// A layer is drawn as rows with a / between them, and a # for each solid pixel. Each pixel becomes
// a run of its own.
pub fn runs_in(picture: Str) -> List<Run> {
  var runs = List<Run>()
  for y, row in picture.split('/').list() {
    for x, pixel in row.bytes {
      if pixel == '#' { runs.push(pixel_run(y, x)) }
    }
  }

  runs
}

pub fn spans_at(pixels: [Int]) -> List<Span> { union_of(pixels.map(at => pixel_span(at))) }
