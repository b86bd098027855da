#!/bin/sh
# Builds the library as a crate, and runs the Rust runner's tests against it.
set -e

stet build --lib rust tap.stet -o dist/rust
cargo test --offline --quiet --manifest-path hosts/rust/Cargo.toml
