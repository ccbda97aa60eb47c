//! Compares the times that one print takes at different overhangs.
mod common;

use common::{best_of_three, inspect, long_runs, timed_push, Random};
use slicer::pixels;
use std::time::Duration;
use stet_resin::{Cell, Event, Inspector, Run, Settings};

fn settings(overhang: u32) -> Settings {
    Settings { overhang, max_load: 2000, max_ledge: None }
}

fn time(layers: &[Vec<Run>], overhang: u32) -> Duration {
    best_of_three(|| {
        let mut inspector = Inspector::new(&settings(overhang)).unwrap();
        layers.iter().map(|runs| timed_push(&mut inspector, runs).1).sum()
    })
}

fn assert_no_slower_at_largest_overhang(layers: &[Vec<Run>], enough: u32) {
    let (needed, largest) = (time(layers, enough), time(layers, u32::MAX));
    assert!(largest < 4 * needed + Duration::from_millis(100), "{needed:?} at {enough} grew to {largest:?}");
}

#[test]
fn leaning_fins_take_no_longer_at_the_largest_overhang() {
    let fins = |layer: u32| {
        let row = |y| (0..10).map(move |fin| Run { y, start: 100 * fin + layer, end: 100 * fin + layer + 1 });
        (0..2000).flat_map(row).collect()
    };
    assert_no_slower_at_largest_overhang(&[fins(0), fins(1)], 1);
}

#[test]
fn no_print_is_slowed_by_more_overhang_than_it_needs() {
    let mut random = Random::new();

    // Each print is of scattered blocks, from specks to long fins, and from crowded to far apart.
    for _ in 0..16 {
        let (columns, rows) = (125 << random.below(5), 1000 << random.below(2));
        let (widest, tallest) = (1 << random.below(5), 1 << random.below(10));
        let mut layers = vec![Vec::new(); 3];
        for runs in &mut layers {
            while runs.len() < 3000 {
                let (start, top) = (random.below(columns), random.below(rows));
                let end = start + 1 + random.below(widest);
                runs.extend((top..=top + random.below(tallest)).map(|y| Run { y, start, end }));
            }
        }

        let has_island = |&overhang: &u32| {
            inspect(&layers, &settings(overhang)).iter().any(|event| matches!(event, Event::UnsupportedStart(_)))
        };
        let enough = (0..).map(|power| 1 << power).find(|overhang| !has_island(overhang)).unwrap();
        assert_no_slower_at_largest_overhang(&layers, enough);
        assert_eq!(inspect(&layers, &settings(enough)), inspect(&layers, &settings(u32::MAX)));
    }
}

#[test]
fn a_grille_takes_less_than_5_seconds_at_any_overhang() {
    let wall = long_runs(pixels(11_520, 5120, |x, _| x < 100));
    let grille = long_runs(pixels(11_520, 5120, |x, y| x < 100 || x >= 3000 && (x % 40 < 10 || y % 40 < 10)));
    for overhang in [2, 100, 1000, 2900, 2901, u32::MAX] {
        let mut inspector = Inspector::new(&Settings { overhang, max_load: u64::MAX, max_ledge: None }).unwrap();
        assert_eq!(inspector.push_layer(&wall).unwrap(), []);

        let (events, time) = timed_push(&mut inspector, &grille);
        assert!(time < Duration::from_secs(5), "{time:?} at {overhang}");
        if overhang > 2900 {
            assert_eq!(events, []);
        } else {
            let [Event::UnsupportedStart(island)] = &events[..] else { panic!("{events:?}") };
            assert_eq!((island.volume, &island.first), (19_084_800, &Cell { layer: 1, y: 0, x: 3000 }));
        }
    }
}

#[test]
fn no_pattern_is_much_slower_for_being_far_from_its_support() {
    type Pattern = fn(u32, u32) -> bool;
    let supports: [Pattern; 6] = [
        |x, _| x < 10,
        |x, _| !(10..2990).contains(&x),
        |x, y| (x + y).abs_diff(1000) < 3 || x.abs_diff(y + 2000) < 3,
        |x, y| x.abs_diff(1500).pow(2) + y.abs_diff(1500).pow(2) > 1400 * 1400,
        |x, y| y < 500 && x % 7 == 0 && y % 3 == 0,
        |x, y| x % 2990 < 10 && y % 100 == 0 || y == 2999,
    ];

    // These are a grille, specks, fins and bars, in the middle of the layer.
    let patterns: [Pattern; 4] =
        [|x, y| x % 10 < 2 || y % 10 < 2, |x, y| x % 5 == 0 && y % 5 == 0, |x, _| x % 20 == 0, |_, y| y % 2 == 0];

    for (i, support) in supports.into_iter().enumerate() {
        for (j, pattern) in patterns.into_iter().enumerate() {
            let middle = long_runs(pixels(2000, 2000, |x, y| x >= 1000 && y >= 1000 && pattern(x, y)));
            let layers = [long_runs(pixels(3000, 3000, support)), middle];
            let usual = time(&layers, 2);
            for overhang in [100, 700, u32::MAX] {
                let far = time(&layers, overhang);
                let limit = 10 * usual + Duration::from_millis(200);
                assert!(far < limit, "{usual:?} grew to {far:?} at {overhang}, for pattern {j} on support {i}");
            }
        }
    }
}
