#!/bin/sh
# Builds the library for Rust, and runs the caller and its tests. It runs in the package's folder.
set -eu

stet build --lib rust resin.stet -o dist/rust
cargo test --release --offline --quiet --manifest-path hosts/rust/Cargo.toml
cargo run --release --offline --quiet --manifest-path hosts/rust/Cargo.toml
