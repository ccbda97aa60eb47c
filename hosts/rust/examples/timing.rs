//! Times the inspector on a full plate of miniatures, and on prints that are made to be hard.
use slicer::{pixels, Model};
use std::time::{Duration, Instant};
use stet_resin::{Inspector, Run, Settings};

fn main() {
    let plate = Model::plate_of_knights();
    time("28 knights on a 12K plate", plate.layer_count() as u32, |layer| plate.slice(layer.into()));

    time("checkers", 20, |layer| pixels(1000, 1000, |x, y| (x + y + layer) % 2 == 0).collect());
    time("noise", 50, |layer| pixels(1000, 1000, |x, y| scramble(x + 1000 * (y + 1000 * layer)) % 3 == 0).collect());

    // Each layer parts one more tooth from the spine, and the last joins them all again.
    time("a comb of 5,000 teeth", 5001, |layer| {
        pixels(10_000, 1, |x, _| layer == 5000 || x % 2 == 0 || x > 2 * layer).collect()
    });
}

fn time(name: &str, layers: u32, slice: impl Fn(u32) -> Vec<Run>) {
    time_with(None, name, layers, &slice);
    time_with(Some(40), "  with max_ledge 40", layers, &slice);
}

fn time_with(max_ledge: Option<u32>, name: &str, layers: u32, slice: impl Fn(u32) -> Vec<Run>) {
    let mut inspector = Inspector::new(&Settings { overhang: 2, max_load: 40_000, max_ledge }).unwrap();
    let (mut run_count, mut event_count, mut spent) = (0, 0, Duration::ZERO);
    for layer in 0..layers {
        let runs = slice(layer);
        let start = Instant::now();
        event_count += inspector.push_layer(&runs).unwrap().len();
        spent += start.elapsed();
        run_count += runs.len();
    }
    event_count += inspector.finish().unwrap().len();
    let each = spent.as_nanos() / run_count as u128;
    println!("{name}: {layers} layers, {run_count} runs, {event_count} events, {spent:.1?}, {each} ns a run");
}

fn scramble(n: u32) -> u64 {
    let mixed = u64::from(n).wrapping_mul(0x9e37_79b9_7f4a_7c15);
    (mixed ^ mixed >> 32).wrapping_mul(0xbf58_476d_1ce4_e5b9) >> 32
}
