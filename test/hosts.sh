#!/bin/sh
set -e

# Builds the library as a crate, and runs the Rust caller's tests and its demo.
stet build --lib rust cutover.stet -o dist/rust
cargo test --offline --quiet --manifest-path hosts/rust/Cargo.toml
cargo run --offline --quiet --manifest-path hosts/rust/Cargo.toml
