[package]
name = "migrator"
version = "0.1.0"
edition = "2021"

[dependencies]
stet_cutover = { path = "../../dist/rust" }
