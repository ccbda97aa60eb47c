//! Compares the times that one print takes with different limits on its ledges.
mod common;

use common::{best_of_three, timed_push};
use slicer::Model;
use std::time::Duration;
use stet_resin::{Event, Inspector, Run, Settings};

#[derive(Debug, Default)]
struct Outcome {
    time: Duration,
    ledges: usize,
}

/// The inspectors take turns at each layer, so a busy machine slows them alike.
fn side_by_side<const N: usize>(
    layers: impl Iterator<Item = Vec<Run>>,
    overhangs_and_limits: [(u32, Option<u32>); N],
) -> [Outcome; N] {
    let mut all = overhangs_and_limits.map(|(overhang, max_ledge)| {
        (Inspector::new(&Settings { overhang, max_load: 40_000, max_ledge }).unwrap(), Outcome::default())
    });
    for runs in layers {
        for (inspector, outcome) in &mut all {
            let (events, time) = timed_push(inspector, &runs);
            outcome.time += time;
            outcome.ledges += events.iter().filter(|event| matches!(event, Event::Ledge(_))).count();
        }
    }
    all.map(|(_, outcome)| outcome)
}

fn assert_the_plate_takes_at_most_three_times_as_long_at_40(overhang: u32) {
    let [off, on] = side_by_side(Model::plate_of_knights().layers(), [(overhang, None), (overhang, Some(40))]);
    assert!(on.ledges > 0 && on.time <= 3 * off.time, "{off:?} grew to {on:?}");
}

// These two are the slowest tests, so they're separate in order to run at the same time.
#[test]
fn ledges_add_little_to_the_plate_of_knights_at_overhang_0() {
    assert_the_plate_takes_at_most_three_times_as_long_at_40(0);
}

#[test]
fn ledges_add_little_to_the_plate_of_knights_at_overhang_2() {
    assert_the_plate_takes_at_most_three_times_as_long_at_40(2);
}

#[test]
fn no_print_is_slowed_by_more_max_ledge_or_overhang_than_it_needs() {
    let rows = |columns: fn(u32) -> Vec<(u32, u32)>| -> Vec<Run> {
        (0..20_000).flat_map(|y| columns(y).into_iter().map(move |(start, end)| Run { y, start, end })).collect()
    };
    let slab = || rows(|_| vec![(0, 1000)]);

    // Each has the layer below, the layer above, and a limit that leaves no ledge at overhang 1.
    let prints = [
        (rows(|y| if y % 40 == 0 { (0..50).map(|i| (20 * i, 20 * i + 1)).collect() } else { vec![] }), slab(), 44),
        (rows(|y| if y % 500 == 0 { vec![(0, 1000)] } else { vec![] }), slab(), 500),
        (rows(|y| vec![(y, y + 1)]), rows(|y| vec![(y, y + 200)]), 200),
        (rows(|y| if y == 0 { vec![(0, 1)] } else { vec![] }), slab(), 20_100),
    ];
    for (below, above, enough) in prints {
        let settings =
            [(1, enough), (1, 3 * enough), (1, 30 * enough), (1, u32::MAX), (3000, enough), (u32::MAX, enough)];

        let [needed, others @ ..] = settings.map(|(overhang, limit)| {
            best_of_three(|| {
                let [outcome] = side_by_side([below.clone(), above.clone()].into_iter(), [(overhang, Some(limit))]);
                assert_eq!(outcome.ledges, 0);
                outcome.time
            })
        });
        for more in others {
            assert!(more < 2 * needed + Duration::from_millis(50), "{needed:?} at {enough} grew to {more:?}");
        }
    }
}
