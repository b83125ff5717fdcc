//! Tests of what crosses between Rust and the library.
use stet_plotfit::{stet, District, Plan, PlanError, Rect, Rule};

fn rect(west: i64, south: i64, east: i64, north: i64) -> Rect {
    Rect { west, south, east, north }
}

fn district(name: &str, bounds: Rect, rules: &[Rule]) -> District {
    District { name: name.into(), bounds, rules: rules.to_vec() }
}

#[test]
fn a_bad_plan_arrives_as_its_own_error() {
    let zones = ["a", "b"].map(|name| district(name, rect(0, 0, 9, 9), &[Rule::MaxHeight(300)]));
    let Err(stet::Error::Failed(error)) = Plan::compile(&zones, &[]) else {
        panic!("the plan should have been refused")
    };
    assert_eq!(error, PlanError::ZonesOverlap("a".into(), "b".into()));
    assert_eq!(error.to_string(), "zones a and b overlap");
}

#[test]
fn a_rectangle_that_is_empty_or_off_the_map_is_rejected() {
    for bounds in [rect(0, 0, 0, 9), rect(0, 9, 9, 0), rect(0, 0, 1_000_000_001, 9)] {
        let result = Plan::compile(&[], &[district("a", bounds, &[])]);
        let Err(stet::Error::Call(error)) = result else { panic!("it should have been rejected") };
        assert_eq!(error.kind, stet::ErrorKind::InvalidArgument);
    }
}
