[package]
name = "map_service"
version = "0.1.0"
edition = "2021"

[dependencies]
stet_plotfit = { path = "../../dist/rust" }
