//! Times a layer that joins many pieces to a wall, which may have left a post behind in each layer.
use std::time::{Duration, Instant};
use stet_resin::{Event, Inspector, Run, Settings};

/// Row 0 of a layer of the wall, which has this many posts so far.
fn wall(posts: u32, end: u32) -> Vec<Run> {
    let mut runs = Vec::from_iter((0..posts).map(|post| Run { y: 0, start: 2 * post, end: 2 * post + 1 }));
    runs.push(Run { y: 0, start: 2 * posts, end });
    runs
}

fn count(events: &[Event], is_counted: fn(&Event) -> bool) -> usize {
    events.iter().filter(|event| is_counted(event)).count()
}

fn new_inspector(overhang: u32) -> Inspector {
    Inspector::new(&Settings { overhang, max_load: u64::MAX, max_ledge: None }).unwrap()
}

#[test]
fn a_lid_joins_588_672_islands_to_a_wall_with_2000_posts_in_less_than_2_seconds() {
    let mut inspector = new_inspector(2);
    for layer in 0..=2000 {
        assert_eq!(inspector.push_layer(&wall(layer, 4010)).unwrap(), []);
    }

    let mut runs = wall(2000, 4010);
    runs.extend(
        (10..5120).step_by(10).flat_map(|y| (0..11_520).step_by(10).map(move |x| Run { y, start: x, end: x + 1 })),
    );
    let events = inspector.push_layer(&runs).unwrap();
    assert_eq!((count(&events, |event| matches!(event, Event::UnsupportedStart(_))), events.len()), (588_672, 588_672));

    let lid = Vec::from_iter((0..5120).map(|y| Run { y, start: 0, end: 11_520 }));
    let start = Instant::now();
    let events = inspector.push_layer(&lid).unwrap();
    assert!(start.elapsed() < Duration::from_secs(2), "{:?}", start.elapsed());
    assert_eq!((count(&events, |event| matches!(event, Event::PiecesJoined(_))), events.len()), (588_672, 588_672));
}
