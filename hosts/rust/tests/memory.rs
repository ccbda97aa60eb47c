//! Peak memory is the whole process's, so this test has a file to itself.
#![cfg(target_os = "linux")]
mod common;

use common::{peak_kilobytes, Random};
use slicer::pixels;
use stet_resin::{Inspector, Settings};

#[test]
fn a_tall_print_takes_no_more_memory_than_a_short_one() {
    let mut inspector = Inspector::new(&Settings { overhang: 1, max_load: 100, max_ledge: Some(1) }).unwrap();

    // A sponge, in which pieces, hollows and limbs keep starting, forking, joining and ending. It has ledges too.
    let mut random = Random::new();
    let mut push_layers = |count: u32| {
        for layer in 0..count {
            let percent_solid = if layer % 100 < 50 { 35 } else { 75 };
            let runs = Vec::from_iter(pixels(12, 12, |_, _| random.below(100) < percent_solid));
            inspector.push_layer(&runs).unwrap();
        }
    };

    push_layers(1000);
    let short = peak_kilobytes();
    push_layers(300_000);

    // Keeping just one 8-byte number for each layer would add over 2,000 KB.
    let tall = peak_kilobytes();
    assert!(tall < short + 1000, "{short} KB grew to {tall} KB");
}
