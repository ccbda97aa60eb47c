//! Times a layer that joins many pieces to a wall, which may have left a post behind in each layer.
mod common;

use common::{best_of_three, timed_push};
use std::time::Duration;
use stet_resin::{Event, Inspector, Run, Settings};

/// Row 0 of a layer of the wall, which has this many posts so far.
fn wall(posts: u32, end: u32) -> Vec<Run> {
    let mut runs = Vec::from_iter((0..posts).map(|post| Run { y: 0, start: 2 * post, end: 2 * post + 1 }));
    runs.push(Run { y: 0, start: 2 * posts, end });
    runs
}

fn count(events: &[Event], is_counted: fn(&Event) -> bool) -> usize {
    events.iter().filter(|event| is_counted(event)).count()
}

fn new_inspector(overhang: u32) -> Inspector {
    Inspector::new(&Settings { overhang, max_load: u64::MAX, max_ledge: None }).unwrap()
}

#[test]
fn a_lid_joins_588_672_islands_to_a_wall_with_2000_posts_in_less_than_2_seconds() {
    let mut inspector = new_inspector(2);
    for layer in 0..=2000 {
        assert_eq!(inspector.push_layer(&wall(layer, 4010)).unwrap(), []);
    }

    let mut runs = wall(2000, 4010);
    runs.extend(
        (10..5120).step_by(10).flat_map(|y| (0..11_520).step_by(10).map(move |x| Run { y, start: x, end: x + 1 })),
    );
    let events = inspector.push_layer(&runs).unwrap();
    assert_eq!((count(&events, |event| matches!(event, Event::UnsupportedStart(_))), events.len()), (588_672, 588_672));

    let lid = Vec::from_iter((0..5120).map(|y| Run { y, start: 0, end: 11_520 }));
    let (events, time) = timed_push(&mut inspector, &lid);
    assert!(time < Duration::from_secs(2), "{time:?}");
    assert_eq!((count(&events, |event| matches!(event, Event::PiecesJoined(_))), events.len()), (588_672, 588_672));
}

/// Returns a row's pixels from each sixth column, which is 500 times.
fn repeated(y: u32, picture: &'static str) -> impl Iterator<Item = Run> {
    let solid = move |left: u32| (left..).zip(picture.bytes()).filter(|&(_, pixel)| pixel == b'#');
    (0..3000).step_by(6).flat_map(solid).map(move |(x, _)| Run { y, start: x, end: x + 1 })
}

/// The wall grows into a slab, on which 20,000 pegs stand. An island starts beside each, and the last layer joins them.
fn time_to_join(posts: u32, island: &[&'static str], lid: &'static str) -> Duration {
    let mut inspector = new_inspector(0);
    for layer in 0..1000 {
        inspector.push_layer(&wall(layer.min(posts), 3000)).unwrap();
    }

    let rows = || (2..82).step_by(2);
    let beside_posts = |runs: Vec<Run>| [wall(posts, 3000), runs].concat();
    let tie = Run { y: 1, start: 2999, end: 3000 };
    let slab = (2..82).map(|y| Run { y, start: 0, end: 3000 });
    inspector.push_layer(&beside_posts(slab.chain([tie]).collect())).unwrap();
    inspector.push_layer(&beside_posts(rows().flat_map(|y| repeated(y, "#")).collect())).unwrap();
    for picture in island {
        inspector.push_layer(&beside_posts(rows().flat_map(|y| repeated(y, picture)).collect())).unwrap();
    }

    let runs = beside_posts(rows().flat_map(|y| repeated(y, lid)).collect());
    let (events, time) = timed_push(&mut inspector, &runs);
    assert_eq!(count(&events, |event| matches!(event, Event::PiecesJoined(_))), 20_000);
    time
}

#[test]
fn however_islands_join_a_piece_its_old_forks_dont_slow_them() {
    // The islands are specks, bars or forks. Each is joined by a region of its own, or its row's, or by one branch.
    let islands: [&[&str]; 3] = [&["#.#"], &["#.###", "#.###"], &["#.###", "#.#.#", "#.#.#"]];
    for (island, lid) in islands.iter().flat_map(|island| ["#####", "######", "###.#"].map(|lid| (island, lid))) {
        let [plain, forked] = [0, 999].map(|posts| best_of_three(|| time_to_join(posts, island, lid)));
        assert!(forked < 2 * plain + Duration::from_millis(50), "{plain:?} grew to {forked:?} for {island:?} {lid}");
    }
}
