# What Fits on This Plot

A library for a Rust map service, which checks a proposed shed or extension against a zoning plan.
