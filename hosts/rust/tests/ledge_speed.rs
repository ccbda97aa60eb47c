//! Compares the times that one print takes with different limits on its ledges.
use slicer::Model;
use std::time::{Duration, Instant};
use stet_resin::{Event, Inspector, Run, Settings};

#[derive(Debug, Default)]
struct Outcome {
    time: Duration,
    ledges: usize,
}

/// The inspectors take turns at each layer, so a busy machine slows them alike.
fn inspect<const N: usize>(
    layers: impl Iterator<Item = Vec<Run>>,
    overhangs_and_limits: [(u32, Option<u32>); N],
) -> [Outcome; N] {
    let mut all = overhangs_and_limits.map(|(overhang, max_ledge)| {
        (Inspector::new(&Settings { overhang, max_load: 40_000, max_ledge }).unwrap(), Outcome::default())
    });
    for runs in layers {
        for (inspector, outcome) in &mut all {
            let start = Instant::now();
            let events = inspector.push_layer(&runs).unwrap();
            outcome.time += start.elapsed();
            outcome.ledges += events.iter().filter(|event| matches!(event, Event::Ledge(_))).count();
        }
    }
    all.map(|(_, outcome)| outcome)
}

#[test]
fn the_plate_of_knights_takes_at_most_three_times_as_long_at_40() {
    let plate = Model::plate_of_knights();
    for overhang in [0, 2] {
        let layers = (0..plate.layer_count()).map(|layer| plate.slice(layer));
        let [off, on] = inspect(layers, [(overhang, None), (overhang, Some(40))]);
        assert!(on.ledges > 0 && on.time <= 3 * off.time, "{off:?} grew to {on:?}");
    }
}

#[test]
fn no_print_is_slowed_by_more_max_ledge_or_overhang_than_it_needs() {
    let rows = |columns: fn(u32) -> Vec<(u32, u32)>| -> Vec<Run> {
        (0..20_000).flat_map(|y| columns(y).into_iter().map(move |(start, end)| Run { y, start, end })).collect()
    };
    let slab = || rows(|_| vec![(0, 1000)]);

    // Each has the layer below, the layer above, and a limit that leaves no ledge at overhang 1.
    let prints = [
        (rows(|y| if y % 40 == 0 { (0..50).map(|i| (20 * i, 20 * i + 1)).collect() } else { vec![] }), slab(), 44),
        (rows(|y| if y % 500 == 0 { vec![(0, 1000)] } else { vec![] }), slab(), 500),
        (rows(|y| vec![(y, y + 1)]), rows(|y| vec![(y, y + 200)]), 200),
        (rows(|y| if y == 0 { vec![(0, 1)] } else { vec![] }), slab(), 20_100),
    ];
    for (below, above, enough) in prints {
        let settings =
            [(1, enough), (1, 3 * enough), (1, 30 * enough), (1, u32::MAX), (3000, enough), (u32::MAX, enough)];

        // The least of a few tries, since the machine may be busy.
        let [needed, others @ ..] = settings.map(|(overhang, limit)| {
            let once = |_| {
                let [outcome] = inspect([below.clone(), above.clone()].into_iter(), [(overhang, Some(limit))]);
                assert_eq!(outcome.ledges, 0);
                outcome.time
            };
            (0..3).map(once).min().unwrap()
        });
        for more in others {
            assert!(more < 2 * needed + Duration::from_millis(50), "{needed:?} at {enough} grew to {more:?}");
        }
    }
}
