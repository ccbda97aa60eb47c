//! Peak memory is the whole process's, so this test has a file to itself.
#![cfg(target_os = "linux")]
mod common;

use common::{checkerboard, peak_kilobytes};
use stet_resin::{Inspector, Settings};

#[test]
fn a_checkerboard_takes_no_more_than_900_bytes_for_each_solid_region() {
    let runs = checkerboard(1500, 1500);
    let before = peak_kilobytes();

    // The squares stand on the plate or float above it. At `max_load` 1, each is also a neck.
    for (max_load, first_layer) in [(2000, &runs[..]), (2000, &[]), (1, &runs[..]), (1, &[])] {
        let mut inspector = Inspector::new(&Settings { overhang: 2, max_load, max_ledge: None }).unwrap();
        for layer in [first_layer, &runs, &runs, &runs] {
            inspector.push_layer(layer).unwrap();
        }

        let each = (peak_kilobytes() - before) * 1024 / runs.len() as u64;
        assert!(each <= 900, "{each} bytes each at {max_load}, on a first layer of {}", first_layer.len());
    }
}
