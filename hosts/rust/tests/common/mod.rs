//! What the tests share. Each file is a program of its own, and uses only some of this.
#![allow(dead_code)]
use slicer::pixels;
use std::time::{Duration, Instant};
use stet_resin::{Event, Inspector, Run, Settings};

/// Pushes each layer of a print, finishes, and returns all of the events.
pub fn inspect(layers: impl IntoIterator<Item = impl AsRef<[Run]>>, settings: &Settings) -> Vec<Event> {
    let mut inspector = Inspector::new(settings).unwrap();
    let mut events = Vec::new();
    for runs in layers {
        events.extend(inspector.push_layer(runs.as_ref()).unwrap());
    }
    events.extend(inspector.finish().unwrap());
    events
}

/// Returns one layer's events, and how long they took.
pub fn timed_push(inspector: &mut Inspector, runs: &[Run]) -> (Vec<Event>, Duration) {
    let start = Instant::now();
    let events = inspector.push_layer(runs).unwrap();
    (events, start.elapsed())
}

/// The least of a few tries, since the machine may be busy.
pub fn best_of_three(mut time: impl FnMut() -> Duration) -> Duration {
    (0..3).map(|_| time()).min().unwrap()
}

/// The most memory that this process has had at once.
#[cfg(target_os = "linux")]
pub fn peak_kilobytes() -> u64 {
    let status = std::fs::read_to_string("/proc/self/status").unwrap();
    let line = status.lines().find(|line| line.starts_with("VmHWM:")).unwrap();
    line.split_whitespace().nth(1).unwrap().parse().unwrap()
}

/// Gives the same numbers in every run of a test.
pub struct Random(u64);

impl Random {
    pub fn new() -> Random {
        Random(1)
    }

    pub fn below(&mut self, limit: u32) -> u32 {
        self.0 = self.0.wrapping_mul(6364136223846793005).wrapping_add(1442695040888963407);
        (self.0 >> 33) as u32 % limit
    }
}

/// A layer in which each solid pixel is a region of its own, and so is each empty one.
pub fn checkerboard(columns: u32, rows: u32) -> Vec<Run> {
    pixels(columns, rows, |x, y| (x + y) % 2 == 0).collect()
}

/// Joins the pixels that are side by side, into runs that are as long as they can be.
pub fn long_runs(pixels: impl Iterator<Item = Run>) -> Vec<Run> {
    let mut runs = Vec::<Run>::new();
    for pixel in pixels {
        match runs.last_mut() {
            Some(run) if (run.y, run.end) == (pixel.y, pixel.start) => run.end = pixel.end,
            _ => runs.push(pixel),
        }
    }
    runs
}
