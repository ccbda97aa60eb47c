//! Compares the times that one print takes under different settings.
use std::time::{Duration, Instant};
use stet_resin::{Cell, Event, Inspector, Run, Settings};

fn inspect(layers: &[Vec<Run>], overhang: u32) -> Vec<Event> {
    let mut inspector = Inspector::new(&Settings { overhang, max_load: 2000, max_ledge: None }).unwrap();
    layers.iter().flat_map(|runs| inspector.push_layer(runs).unwrap()).collect()
}

/// The least of a few tries, since the machine may be busy.
fn time(layers: &[Vec<Run>], overhang: u32) -> Duration {
    let once = |_| {
        let start = Instant::now();
        inspect(layers, overhang);
        start.elapsed()
    };
    (0..3).map(once).min().unwrap()
}

fn assert_no_slower_at_largest_overhang(layers: &[Vec<Run>], enough: u32) {
    let (needed, largest) = (time(layers, enough), time(layers, u32::MAX));
    assert!(largest < 4 * needed + Duration::from_millis(100), "{needed:?} at {enough} grew to {largest:?}");
}

#[test]
fn leaning_fins_take_no_longer_at_the_largest_overhang() {
    let fins = |layer: u32| {
        let row = |y| (0..10).map(move |fin| Run { y, start: 100 * fin + layer, end: 100 * fin + layer + 1 });
        (0..2000).flat_map(row).collect()
    };
    assert_no_slower_at_largest_overhang(&[fins(0), fins(1)], 1);
}

#[test]
fn no_print_is_slowed_by_more_overhang_than_it_needs() {
    let mut state = 1u64;
    let mut below = |limit: u32| {
        state = state.wrapping_mul(6364136223846793005).wrapping_add(1442695040888963407);
        (state >> 33) as u32 % limit
    };

    // Each print is of scattered blocks, from specks to long fins, and from crowded to far apart.
    for _ in 0..16 {
        let (columns, rows) = (125 << below(5), 1000 << below(2));
        let (widest, tallest) = (1 << below(5), 1 << below(10));
        let mut layers = vec![Vec::new(); 3];
        for runs in &mut layers {
            while runs.len() < 3000 {
                let (start, top) = (below(columns), below(rows));
                let end = start + 1 + below(widest);
                runs.extend((top..=top + below(tallest)).map(|y| Run { y, start, end }));
            }
        }

        let has_island = |&overhang: &u32| {
            inspect(&layers, overhang).iter().any(|event| matches!(event, Event::UnsupportedStart(_)))
        };
        let enough = (0..).map(|power| 1 << power).find(|overhang| !has_island(overhang)).unwrap();
        assert_no_slower_at_largest_overhang(&layers, enough);
        assert_eq!(inspect(&layers, enough), inspect(&layers, u32::MAX));
    }
}

/// The pixels of a 12K layer that pass the test.
fn layer_of(is_solid: impl Fn(u32, u32) -> bool) -> Vec<Run> {
    let mut runs = Vec::<Run>::new();
    for (y, x) in (0..5120).flat_map(|y| (0..11_520).map(move |x| (y, x))).filter(|&(y, x)| is_solid(x, y)) {
        match runs.last_mut() {
            Some(run) if (run.y, run.end) == (y, x) => run.end += 1,
            _ => runs.push(Run { y, start: x, end: x + 1 }),
        }
    }
    runs
}

#[test]
fn a_grille_takes_less_than_5_seconds_at_any_overhang() {
    let wall = layer_of(|x, _| x < 100);
    let grille = layer_of(|x, y| x < 100 || x >= 3000 && (x % 40 < 10 || y % 40 < 10));
    for overhang in [2, 100, 1000, 2900, 2901, u32::MAX] {
        let mut inspector = Inspector::new(&Settings { overhang, max_load: u64::MAX, max_ledge: None }).unwrap();
        assert_eq!(inspector.push_layer(&wall).unwrap(), []);

        let start = Instant::now();
        let events = inspector.push_layer(&grille).unwrap();
        assert!(start.elapsed() < Duration::from_secs(5), "{:?} at {overhang}", start.elapsed());
        if overhang > 2900 {
            assert_eq!(events, []);
        } else {
            let [Event::UnsupportedStart(island)] = &events[..] else { panic!("{events:?}") };
            assert_eq!((island.volume, &island.first), (19_084_800, &Cell { layer: 1, y: 0, x: 3000 }));
        }
    }
}
