// Pushes a whole print through an inspector, and picks out its events.

import resin { Event, Inspector, Neck, Run, Settings }

// Returns each layer's events, and then those of finishing.
pub fn events_by_layer(layers: [List<Run>], settings: Settings) -> List<List<Event>> {
  var inspector = Inspector(settings), events = List<List<Event>>()
  for runs in layers { events.push(inspector.push_layer(runs)) }
  events.push(inspector.finish())
  events
}

pub fn all_events(layers: [List<Run>], settings: Settings) -> List<Event> {
  events_by_layer(layers, settings).flat_map(events => events)
}

pub fn necks_among(events: [Event]) -> List<Neck> {
  events.filter_map(event => if event is :overloaded_neck(neck) { some(neck) } else { none })
}
