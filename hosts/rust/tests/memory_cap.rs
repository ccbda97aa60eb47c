//! Caps a call's memory as README.md shows.
mod common;

use common::checkerboard;
use stet_resin::stet::{ErrorKind, Limits};
use stet_resin::{Event, Inspector, Run, Settings};

const SETTINGS: Settings = Settings { overhang: 2, max_load: 2000, max_ledge: None };

/// A pixel stands on the plate in the first layer, and one that's far from it is an island in the second.
fn assert_is_at_first_layer(inspector: &mut Inspector) {
    assert_eq!(inspector.push_layer(&[Run { y: 0, start: 0, end: 1 }]).unwrap(), []);
    let events = inspector.push_layer(&[Run { y: 9, start: 0, end: 1 }]).unwrap();
    assert!(matches!(&events[..], [Event::UnsupportedStart(island)] if island.first.layer == 1), "{events:?}");
}

#[test]
fn a_12k_checkerboard_fails_at_a_cap_of_2_gb_and_a_new_inspector_works() {
    let runs = checkerboard(11_520, 5120);
    let mut inspector = Inspector::new(&SETTINGS).unwrap();
    let error = Limits::new().memory(2 << 30).run(|| inspector.push_layer(&runs)).unwrap_err();
    assert_eq!(error.kind, ErrorKind::TooLarge);

    assert_is_at_first_layer(&mut Inspector::new(&SETTINGS).unwrap());
}

#[test]
fn an_inspector_that_hits_its_cap_is_closed_or_unchanged_as_the_error_says() {
    let runs = checkerboard(500, 500);
    let closed = [1, 2, 4, 8, 16, 32].map(|megabytes| {
        let mut inspector = Inspector::new(&SETTINGS).unwrap();
        let error = Limits::new().memory(megabytes << 20).run(|| inspector.push_layer(&runs)).unwrap_err();
        assert_eq!(error.kind, ErrorKind::TooLarge);
        if error.handles_closed {
            assert_eq!(inspector.push_layer(&[]).unwrap_err().kind, ErrorKind::HandleClosed);
        } else {
            assert_is_at_first_layer(&mut inspector);
        }
        error.handles_closed
    });
    assert!(closed.contains(&true) && closed.contains(&false), "{closed:?}");
}
