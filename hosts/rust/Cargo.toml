[package]
name = "tap-run"
version = "0.1.0"
edition = "2021"
rust-version = "1.87"

[dependencies]
stet_tap = { path = "../../dist/rust" }
