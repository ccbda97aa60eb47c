//! Slices a faulty knight, and prints what the inspector says about him.
use slicer::Model;
use std::error::Error;
use stet_resin::{Event, Inspector, Ledge, Settings, Shape};

fn main() -> Result<(), Box<dyn Error>> {
    let mut model = Model::default();
    model.add_knight([0, 0], 1);

    let mut inspector = Inspector::new(&Settings { overhang: 2, max_load: 2000, max_ledge: Some(5) })?;
    for (layer, runs) in model.layers().enumerate() {
        for event in inspector.push_layer(&runs)? {
            println!("layer {layer:3}: {}", describe(&event));
        }
    }
    for event in inspector.finish()? {
        println!("at the end: {}", describe(&event));
    }
    Ok(())
}

fn describe(event: &Event) -> String {
    match event {
        Event::UnsupportedStart(shape) => format!("FAULT  a piece starts in midair: {}", cells(shape)),
        Event::Ledge(ledge) => format!("FAULT  a ledge reaches too far: {}\n{}", cells(&ledge.shape), props(ledge)),
        Event::LoosePiece(shape) => format!("FAULT  a piece never joins the model: {}", cells(shape)),
        Event::PiecesJoined(join) => format!("note   a piece joins another: {}", cells(&join.part)),
        Event::OverloadedNeck(neck) => format!("FAULT  {} cells hang on a neck of {}", neck.load, cells(&neck.joint)),
        Event::SealedCavity(shape) => format!("FAULT  a cavity traps resin: {}", cells(shape)),
        Event::HollowOpened(shape) => format!("note   a hollow opens: {}", cells(shape)),
        Event::HollowsJoined(join) => format!("note   a hollow joins another: {}", cells(&join.part)),
    }
}

fn props(ledge: &Ledge) -> String {
    let places = ledge.props.iter().map(|prop| format!(" ({}, {})", prop.x, prop.y)).collect::<String>();
    format!("{:18}props at (x, y):{places}{}", "", if ledge.is_cut_short { " and more" } else { "" })
}

fn cells(Shape { volume, low, high, .. }: &Shape) -> String {
    format!("{volume} cells in x {}-{}, y {}-{}, layers {}-{}", low.x, high.x, low.y, high.y, low.layer, high.layer)
}
