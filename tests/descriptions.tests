// Puts a drawn print's events into words. A place is written as column,row,layer.

import resin { Cell, Event, Settings, Shape }
import ./inspection { events_by_layer }
import ./pictures { runs_in }

// Pushes the drawn layers, and returns a line for each event, which begins with the layer that
// showed it.
pub fn events_in(
  pictures: [Str],
  overhang: u32 = 0,
  max_load: u64 = 1000,
  max_ledge: u32? = none,
) -> List<Text> {
  layers = pictures.map(picture => runs_in(picture))
  var lines = List<Text>()
  for layer, events in events_by_layer(layers, Settings { overhang, max_load, max_ledge }) {
    when = if layer < layers.size { "{layer}" } else { "end" }
    for event in events { lines.push("{when}: {describe(event)}") }
  }

  lines
}

pub fn describe(event: Event) -> Text {
  match event {
    :unsupported_start(shape) => "island of {size_and_place(shape)}"
    :ledge(ledge) => "ledge of {size_and_place(ledge.shape)}"
    :loose_piece(shape) => "loose piece of {size_and_place(shape)}"
    :pieces_joined(join) => "piece of {size_and_place(join.part)} joins {place(join.into)}"
    :overloaded_neck(neck) => "neck of {size_and_place(neck.joint)} carries {neck.load}"
    :sealed_cavity(shape) => "cavity of {size_and_place(shape)}"
    :hollow_opened(shape) => "hollow of {size_and_place(shape)} opens"
    :hollows_joined(join) => "hollow of {size_and_place(join.part)} joins {place(join.into)}"
  }
}

fn size_and_place(shape: Shape) -> Text { "{shape.volume} at {place(shape.first)}" }
fn place(cell: Cell) -> Text { "{cell.x},{cell.y},{cell.layer}" }
