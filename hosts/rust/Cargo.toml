[package]
name = "slicer"
version = "0.1.0"
edition = "2021"

[dependencies]
stet_resin = { path = "../../dist/rust" }
