//! What a caller in Rust sees.
mod common;

use common::inspect;
use slicer::{Form, Model};
use std::collections::HashSet;
use stet_resin::{Cell, Event, Inspector, Ledge, Run, Settings};

const SETTINGS: Settings = Settings { overhang: 2, max_load: 2000, max_ledge: None };

fn knight(scale: i64) -> Model {
    let mut model = Model::default();
    model.add_knight([0, 0], scale);
    model
}

/// Adds a pillar of one pixel from the plate up to each of the model's props, and returns the ledges that they're for.
fn add_pillars(model: &mut Model, settings: &Settings) -> Vec<Ledge> {
    let mut ledges = Vec::new();
    for event in inspect(model.layers(), settings) {
        let Event::Ledge(ledge) = event else { continue };
        let pillars = ledge.props.iter().map(|at| Form::Block { corner: [at.x, at.y, 0], size: [1, 1, at.layer] });
        model.solids.extend(pillars);
        ledges.push(ledge);
    }
    ledges
}

fn cells_in(runs: &[Run]) -> i64 {
    runs.iter().flat_map(|run| (run.start..run.end).map(|x| (x, run.y))).collect::<HashSet<_>>().len() as i64
}

fn cells_in_ball(radius: i64) -> i64 {
    let axis = || -radius..=radius;
    let squares = axis().flat_map(|x| axis().flat_map(move |y| axis().map(move |z| x * x + y * y + z * z)));
    squares.filter(|&square| square <= radius * radius).count() as i64
}

#[test]
fn the_knight_has_just_the_faults_he_was_given() {
    let events = inspect(knight(1).layers(), &SETTINGS);
    let [Event::UnsupportedStart(tip), Event::PiecesJoined(sword), Event::SealedCavity(chest), Event::OverloadedNeck(ankles), Event::HollowOpened(head)] =
        &events[..]
    else {
        panic!("{events:?}")
    };
    assert_eq!((tip.volume, &tip.first), (13, &Cell { layer: 40, y: 28, x: 74 }));
    assert_eq!((sword.part.volume, &sword.part.first, sword.into.layer), (13 * 50, &tip.first, 0));
    assert_eq!((ankles.joint.volume, ankles.joint.low.layer, ankles.joint.high.layer), (2 * 13, 4, 4));
    let mut loads = (4..132).scan(0, |load, layer| {
        *load += cells_in(&knight(1).slice(layer));
        Some(*load)
    });
    assert_eq!(loads.find(|&load| load > 2 * 13 * 2000), Some(ankles.load));
    assert_eq!((chest.volume, &chest.first), (cells_in_ball(16), &Cell { layer: 72, y: 30, x: 30 }));
    assert_eq!(head.first, Cell { layer: 113, y: 30, x: 30 });
}

#[test]
fn pillars_under_the_knights_props_leave_him_no_ledge_and_no_unsupported_start() {
    let settings = Settings { max_ledge: Some(5), ..SETTINGS };
    let mut model = knight(1);
    let ledges = add_pillars(&mut model, &settings);
    assert!(ledges.iter().all(|ledge| !ledge.is_cut_short));
    let props = ledges.iter().map(|ledge| Vec::from_iter(ledge.props.iter().map(|at| [at.x, at.y, at.layer])));

    // These are the sword's tip, and the middle of the arm.
    assert_eq!(Vec::from_iter(props), [vec![[74, 30, 40]], vec![[61, 27, 90], [65, 31, 90]]]);

    let events = inspect(model.layers(), &settings);
    assert!(!events.iter().any(|event| matches!(event, Event::Ledge(_) | Event::UnsupportedStart(_))), "{events:?}");
}

#[test]
fn pillars_under_a_large_knights_props_dont_hide_his_ankles() {
    let settings = Settings { overhang: 2, max_load: 40_000, max_ledge: Some(40) };
    let mut model = knight(20);
    let ledges = add_pillars(&mut model, &settings);
    assert_eq!(ledges.iter().map(|ledge| ledge.props.len()).sum::<usize>(), 93);

    let mut inspector = Inspector::new(&settings).unwrap();
    let mut necks = Vec::new();
    for (layer, runs) in model.layers().enumerate() {
        for event in inspector.push_layer(&runs).unwrap() {
            let Event::OverloadedNeck(neck) = event else { continue };
            necks.push((layer, neck.load, neck.joint.volume));
        }
    }
    assert_eq!(necks, [(831, 164_000, 4), (2087, 405_802_841, 10_143)]);
}

#[test]
fn a_layer_with_a_bad_run_is_refused_and_changes_nothing() {
    let good = Run { y: 0, start: 0, end: 1 };
    let mut inspector = Inspector::new(&SETTINGS).unwrap();
    for bad in
        [Run { y: 0, start: 5, end: 4 }, Run { y: 1_000_000, start: 0, end: 1 }, Run { y: 0, start: 0, end: 1_000_001 }]
    {
        let error = inspector.push_layer(&[good.clone(), bad]).unwrap_err();
        assert_eq!(error.kind, stet_resin::stet::ErrorKind::InvalidArgument);
    }

    // This is still the first layer, so the plate supports it.
    assert_eq!(inspector.push_layer(&[Run { y: 50, start: 50, end: 51 }]).unwrap(), []);
}
