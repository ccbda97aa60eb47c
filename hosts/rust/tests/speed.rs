//! Compares the times that one print takes under different settings.
use std::time::{Duration, Instant};
use stet_resin::{Event, Inspector, Run, Settings};

fn inspect(layers: &[Vec<Run>], overhang: u32) -> Vec<Event> {
    let mut inspector = Inspector::new(&Settings { overhang, max_load: 2000 }).unwrap();
    layers.iter().flat_map(|runs| inspector.push_layer(runs).unwrap()).collect()
}

/// The least of a few tries, since the machine may be busy.
fn time(layers: &[Vec<Run>], overhang: u32) -> Duration {
    let once = |_| {
        let start = Instant::now();
        inspect(layers, overhang);
        start.elapsed()
    };
    (0..3).map(once).min().unwrap()
}

fn assert_no_slower_at_largest_overhang(layers: &[Vec<Run>], enough: u32) {
    let (needed, largest) = (time(layers, enough), time(layers, u32::MAX));
    assert!(largest < 4 * needed + Duration::from_millis(100), "{needed:?} at {enough} grew to {largest:?}");
}

#[test]
fn leaning_fins_take_no_longer_at_the_largest_overhang() {
    let fins = |layer: u32| {
        let row = |y| (0..10).map(move |fin| Run { y, start: 100 * fin + layer, end: 100 * fin + layer + 1 });
        (0..2000).flat_map(row).collect()
    };
    assert_no_slower_at_largest_overhang(&[fins(0), fins(1)], 1);
}
