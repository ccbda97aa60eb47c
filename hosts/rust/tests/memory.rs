//! Peak memory is the whole process's, so this test has a file to itself.
#![cfg(target_os = "linux")]
use slicer::peak_kilobytes;
use stet_resin::{Inspector, Run, Settings};

#[test]
fn a_tall_print_takes_no_more_memory_than_a_short_one() {
    let mut inspector = Inspector::new(&Settings { overhang: 1, max_load: 100, max_ledge: Some(1) }).unwrap();

    // A sponge, in which pieces, hollows and limbs keep starting, forking, joining and ending. It has ledges too.
    let mut state = 1u64;
    let mut push_layers = |count: u32| {
        for layer in 0..count {
            let percent_solid = if layer % 100 < 50 { 35 } else { 75 };
            let mut is_solid = || {
                state = state.wrapping_mul(6364136223846793005).wrapping_add(1442695040888963407);
                (state >> 33) % 100 < percent_solid
            };
            let pixels = (0..12).flat_map(|y| (0..12).map(move |x| Run { y, start: x, end: x + 1 }));
            inspector.push_layer(&pixels.filter(|_| is_solid()).collect::<Vec<_>>()).unwrap();
        }
    };

    push_layers(1000);
    let short = peak_kilobytes();
    push_layers(300_000);

    // Keeping just one 8-byte number for each layer would add over 2,000 KB.
    let tall = peak_kilobytes();
    assert!(tall < short + 1000, "{short} KB grew to {tall} KB");
}
