//! Prints of a real size, through the built library.
mod common;

use common::{inspect, Random};
use slicer::pixels;
use stet_resin::{Cell, Event, Inspector, Run, Settings, Shape};

/// `[layer, y, x]`, so that points are ordered as cells are.
type Point = [i64; 3];

const SETTINGS: Settings = Settings { overhang: 0, max_load: u64::MAX, max_ledge: None };

fn cell([layer, y, x]: Point) -> Cell {
    Cell { layer, y, x }
}

#[test]
fn a_hollow_of_1300_cells_each_way_is_counted_exactly_and_drains_by_one_pixel() {
    let events_with = |has_drain: bool| {
        let slice = |layer| {
            let row = |y: u32| {
                let is_closed = layer == 0 || layer == 1301 || y == 0 || y == 1301;
                let end = if has_drain && (layer, y) == (1300, 1300) { 0 } else { 1 };
                [Run { y, start: 0, end }, Run { y, start: if is_closed { 1 } else { 1301 }, end: 1302 }]
            };
            Vec::from_iter((0..1302).flat_map(row))
        };
        inspect((0..1302).map(slice), &SETTINGS)
    };
    let hollow = |height: i64| Shape {
        volume: 1300 * 1300 * height,
        first: cell([1, 1, 1]),
        low: cell([1, 1, 1]),
        high: cell([height, 1300, 1300]),
    };
    assert_eq!(events_with(false), [Event::SealedCavity(hollow(1300))]);
    assert_eq!(events_with(true), [Event::HollowOpened(hollow(1299))]);
}

#[test]
fn the_largest_layer_on_one_post_is_a_ledge_but_for_a_quarter_circle() {
    let slab = Vec::from_iter((0..1_000_000).map(|y| Run { y, start: 0, end: 1_000_000 }));
    for (limit, is_cut_short) in [(0, true), (40, true), (3000, true), (5000, false), (999_998, false)] {
        let settings = Settings { max_ledge: Some(limit as u32), ..SETTINGS };
        let mut inspector = Inspector::new(&settings).unwrap();
        inspector.push_layer(&[Run { y: 0, start: 0, end: 1 }]).unwrap();
        let [Event::Ledge(ledge)] = &inspector.push_layer(&slab).unwrap()[..] else { panic!("not one ledge") };

        let near: i64 = (0..=limit).map(|y: i64| ((limit * limit - y * y) as f64).sqrt() as i64 + 1).sum();
        let (first, low, high) = (cell([1, 0, limit + 1]), cell([1, 0, 0]), cell([1, 999_999, 999_999]));
        assert_eq!(ledge.shape, Shape { volume: 1_000_000 * 1_000_000 - near, first, low, high });
        assert_eq!(ledge.props[0], ledge.shape.first);
        assert_eq!((ledge.is_cut_short, ledge.props.len() == 100_000), (is_cut_short, is_cut_short));
    }
}

const SIDE: i64 = 120;

fn index_of(point: Point) -> Option<usize> {
    point.iter().try_fold(0, |index, &n| (0..SIDE).contains(&n).then(|| index * SIDE as usize + n as usize))
}

/// Groups the cells that are `left`, by steps along the given axes. The groups are in order.
fn flood(mut left: Vec<bool>, axes: &[usize]) -> Vec<Vec<Point>> {
    let mut groups = Vec::new();
    for i in 0..SIDE.pow(3) {
        let (mut group, mut waiting) = (Vec::new(), vec![[i / SIDE / SIDE, i / SIDE % SIDE, i % SIDE]]);
        while let Some(point) = waiting.pop() {
            if index_of(point).is_some_and(|index| std::mem::take(&mut left[index])) {
                group.push(point);
                for (&axis, step) in axes.iter().flat_map(|axis| [(axis, -1), (axis, 1)]) {
                    let mut next = point;
                    next[axis] += step;
                    waiting.push(next);
                }
            }
        }
        groups.extend((!group.is_empty()).then_some(group));
    }
    groups
}

fn shape_of(points: &[Point]) -> Shape {
    let along = |axis: usize| points.iter().map(move |point| point[axis]);
    Shape {
        volume: points.len() as i64,
        first: cell(*points.iter().min().unwrap()),
        low: cell([0, 1, 2].map(|axis| along(axis).min().unwrap())),
        high: cell([0, 1, 2].map(|axis| along(axis).max().unwrap())),
    }
}

/// Regions first reach across a layer at 59% solid, and hollows stop reaching across a block at
/// 69%, so those have the longest and most tangled ones.
#[test]
fn a_sponge_has_just_the_cavities_and_islands_that_flooding_finds() {
    let mut random = Random::new();
    for percent_solid in [59, 69, 75] {
        let solid = Vec::from_iter((0..SIDE.pow(3)).map(|_| random.below(100) < percent_solid));
        let is_solid = |point| solid[index_of(point).unwrap()];

        let (mut cavities, mut islands) = (Vec::new(), Vec::new());
        let slice =
            |layer| Vec::from_iter(pixels(SIDE as u32, SIDE as u32, |x, y| is_solid([layer, y.into(), x.into()])));
        for event in inspect((0..SIDE).map(slice), &SETTINGS) {
            match event {
                Event::SealedCavity(shape) => cavities.push(shape),
                Event::UnsupportedStart(shape) => islands.push(shape),
                _ => {}
            }
        }

        let mut spaces = flood(solid.iter().map(|is_solid| !is_solid).collect(), &[0, 1, 2]);
        spaces.retain(|space| space.iter().flatten().all(|&n| 0 < n && n < SIDE - 1));
        let mut regions = flood(solid.clone(), &[1, 2]);
        regions.retain(|region| region.iter().all(|&[layer, y, x]| layer > 0 && !is_solid([layer - 1, y, x])));

        for (mut found, expected) in [(cavities, spaces), (islands, regions)] {
            found.sort_by_key(|shape| [shape.first.layer, shape.first.y, shape.first.x]);
            assert!(expected.len() > 500);
            assert_eq!(found.len(), expected.len());
            for (shape, points) in found.iter().zip(&expected) {
                assert_eq!(*shape, shape_of(points));
            }
        }
    }
}
