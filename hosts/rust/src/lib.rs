//! A toy slicer. It keeps a model made of balls, posts and blocks, and cuts it into runs of pixels.
use std::ops::Range;
use stet_resin::Run;

/// Has `cargo test` build and run the examples in README.md.
#[cfg(doctest)]
#[doc = include_str!("../../../README.md")]
struct Readme;

/// Positions are `[x, y, layer]`, in cells.
pub enum Form {
    Ball { center: [i64; 3], radius: i64 },
    Post { foot: [i64; 3], radius: i64, height: i64 },
    Block { corner: [i64; 3], size: [i64; 3] },
}

impl Form {
    fn rows(&self) -> Range<i64> {
        match *self {
            Form::Ball { center: at, radius } | Form::Post { foot: at, radius, .. } => {
                at[1] - radius..at[1] + radius + 1
            }
            Form::Block { corner, size } => corner[1]..corner[1] + size[1],
        }
    }

    fn layers(&self) -> Range<i64> {
        match *self {
            Form::Ball { center, radius } => center[2] - radius..center[2] + radius + 1,
            Form::Post { foot, height, .. } => foot[2]..foot[2] + height,
            Form::Block { corner, size } => corner[2]..corner[2] + size[2],
        }
    }

    /// The columns that the form covers in one row of one layer.
    fn columns(&self, y: i64, layer: i64) -> Option<Range<i64>> {
        if !self.rows().contains(&y) || !self.layers().contains(&layer) {
            return None;
        }
        let chord = |x: i64, half_squared: i64| {
            let half = (half_squared >= 0).then(|| (half_squared as f64).sqrt() as i64)?;
            Some(x - half..x + half + 1)
        };
        match *self {
            Form::Ball { center, radius } => {
                chord(center[0], radius.pow(2) - (y - center[1]).pow(2) - (layer - center[2]).pow(2))
            }
            Form::Post { foot, radius, .. } => chord(foot[0], radius.pow(2) - (y - foot[1]).pow(2)),
            Form::Block { corner, size } => Some(corner[0]..corner[0] + size[0]),
        }
    }
}

/// All that's in one of the solids, and in none of the cuts.
#[derive(Default)]
pub struct Model {
    pub solids: Vec<Form>,
    pub cuts: Vec<Form>,
}

impl Model {
    /// 28 knights for a 12K printer, which has 11,520 by 5,120 pixels.
    pub fn plate_of_knights() -> Model {
        let mut plate = Model::default();
        for row in 0..4 {
            for column in 0..7 {
                plate.add_knight([column * 1600, row * 1200], 20);
            }
        }
        plate
    }

    pub fn layer_count(&self) -> i64 {
        self.solids.iter().map(|form| form.layers().end).max().unwrap_or(0)
    }

    /// Slices each layer in turn, from the plate on.
    pub fn layers(&self) -> impl Iterator<Item = Vec<Run>> + '_ {
        (0..self.layer_count()).map(|layer| self.slice(layer))
    }

    /// The runs come form by form, and overlap where the forms do. The inspector doesn't mind.
    pub fn slice(&self, layer: i64) -> Vec<Run> {
        let pixel = |n: i64| u32::try_from(n).expect("the model is off the plate");
        let in_layer = |form: &&Form| form.layers().contains(&layer);
        let cuts: Vec<&Form> = self.cuts.iter().filter(in_layer).collect();
        let mut runs = Vec::new();
        for form in self.solids.iter().filter(in_layer) {
            for y in form.rows() {
                let mut parts = Vec::from_iter(form.columns(y, layer));
                for cut in cuts.iter().filter_map(|cut| cut.columns(y, layer)) {
                    parts = parts
                        .iter()
                        .flat_map(|part| [part.start..part.end.min(cut.start), part.start.max(cut.end)..part.end])
                        .filter(|part| !part.is_empty())
                        .collect();
                }
                runs.extend(parts.iter().map(|part| Run {
                    y: pixel(y),
                    start: pixel(part.start),
                    end: pixel(part.end),
                }));
            }
        }
        runs
    }

    /// Adds a knight with three faults: thin ankles, a hollow chest with no drain, and a sword that
    /// points at the plate. His head is hollow too, but it drains. He's 80 by 60 by 132 times `scale`.
    pub fn add_knight(&mut self, [left, top]: [i64; 2], scale: i64) {
        let at = |x: i64, y: i64, layer: i64| [left + x * scale, top + y * scale, layer * scale];
        let ball = |center, radius: i64| Form::Ball { center, radius: radius * scale };
        let post = |foot, radius: i64, height: i64| Form::Post { foot, radius: radius * scale, height: height * scale };

        self.solids.push(post(at(30, 30, 0), 28, 4)); // base
        for x in [22, 38] {
            self.solids.push(post(at(x, 30, 4), 2, 8)); // ankle
            self.solids.push(post(at(x, 30, 12), 6, 58)); // leg
        }
        self.solids.push(ball(at(30, 30, 88), 24)); // chest
        self.solids.push(ball(at(30, 30, 119), 12)); // head
        self.solids.push(Form::Block { corner: at(50, 27, 90), size: [28 * scale, 6 * scale, 6 * scale] }); // arm
        self.solids.push(post(at(74, 30, 40), 2, 50)); // sword

        self.cuts.push(ball(at(30, 30, 88), 16));
        self.cuts.push(ball(at(30, 30, 120), 7));
        self.cuts.push(post(at(30, 30, 125), 2, 7)); // drain
    }
}

/// Slices a pattern instead of a model. Each `(x, y)` that passes the test is a run of its own, in order.
pub fn pixels(columns: u32, rows: u32, mut is_solid: impl FnMut(u32, u32) -> bool) -> impl Iterator<Item = Run> {
    let all = (0..rows).flat_map(move |y| (0..columns).map(move |x| Run { y, start: x, end: x + 1 }));
    all.filter(move |run| is_solid(run.start, run.y))
}
