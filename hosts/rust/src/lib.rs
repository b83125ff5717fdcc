//! A stand-in for the map service. It keeps the addresses, and the library knows the rules.
use std::error::Error;
use stet_plotfit::Boundary::{Front, Left, Rear, Right};
use stet_plotfit::Rule::{self, MaxBuiltArea, MaxCoverage, MaxEaves, MaxHeight, MaxPitch, Setback};
use stet_plotfit::Violation::{self, BrokenRule, OffPlot, Unzoned};
use stet_plotfit::{Direction, District, Plan, Plot, Rect, Report, Roof, Slope, Suggestion};

/// Takes centimeters east and north of the map's origin.
pub fn rect(west: i64, south: i64, east: i64, north: i64) -> Rect {
    Rect { west, south, east, north }
}

pub fn district(name: &str, rects: &[Rect], rules: &[Rule]) -> District {
    District { name: name.into(), rects: rects.to_vec(), rules: rules.to_vec() }
}

/// The made-up plan for the north side of the Lindelaan: front gardens, houses and back gardens,
/// with a dike along the end of number 3's.
pub fn lindelaan() -> Result<Plan, Box<dyn Error>> {
    let daylight = |from| Rule::Slope(Slope { from, base: 300, rise: 1, run: 1 });
    let zones = [
        district("Voortuin", &[rect(0, 0, 2000, 400)], &[MaxHeight(100), Setback(Front, 100)]),
        district("Wonen", &[rect(0, 400, 2000, 1700)], &[MaxHeight(900), MaxCoverage(80)]),
        district(
            "Achtertuin",
            &[rect(0, 1700, 2000, 3200)],
            &[MaxHeight(500), daylight(Left), daylight(Right), MaxBuiltArea(300_000)],
        ),
    ];
    let overlays =
        [district("Dijk", &[rect(1000, 2600, 2000, 3200)], &[MaxHeight(250), Setback(Rear, 200)])];
    Ok(Plan::compile(&zones, &overlays)?)
}

pub fn plot_at(address: &str) -> Option<Plot> {
    let (bounds, buildings) = match address {
        "Lindelaan 1" => (rect(0, 0, 1000, 3200), vec![rect(300, 400, 1000, 1400)]),
        "Lindelaan 3" => (
            rect(1000, 0, 2000, 3200),
            vec![rect(1000, 400, 1700, 1400), rect(1000, 2000, 1400, 2500)],
        ),
        _ => return None,
    };
    Some(Plot { bounds, street: Direction::South, buildings })
}

fn meters(cm: i64) -> String {
    format!("{}.{:02} m", cm / 100, cm % 100)
}

fn height_with_eaves(cm: i64, roof: Option<&Roof>) -> String {
    match roof {
        None => meters(cm),
        Some(roof) => format!("{}, with eaves at {}", meters(cm), meters(cm - roof.rise)),
    }
}

fn advice(suggestion: &Suggestion) -> String {
    let boundary = match suggestion.boundary {
        Front => "front",
        Rear => "rear",
        Left => "left",
        Right => "right",
    };
    let distance = meters(suggestion.distance);
    let tallest = height_with_eaves(suggestion.tallest, suggestion.roof.as_ref());
    format!("Moved {distance} away from the {boundary} boundary, the tallest is {tallest}.")
}

/// Whether a violation goes by the footprint alone, so that no other roof would mend it.
fn is_about_footprint(violation: &Violation) -> bool {
    match violation {
        OffPlot(_) | Unzoned(_) => true,
        BrokenRule(finding) => match finding.rule {
            Setback(..) | MaxBuiltArea(_) | MaxCoverage(_) => true,
            MaxHeight(_) | Rule::Slope(_) | MaxEaves(_) | MaxPitch(_) => false,
        },
    }
}

/// Words a report for a resident, who asked about a box with this roof or with a flat top.
pub fn answer(report: &Report, roof: Option<&Roof>) -> String {
    let verdict = if report.violations.is_empty() { "It fits." } else { "It doesn't fit:" };
    let mut lines = vec![verdict.to_string()];
    lines.extend(report.violations.iter().map(|violation| format!("- {violation}")));
    lines.push(match (report.tallest, roof) {
        (Some(cm), _) => {
            format!("The tallest on this footprint is {}.", height_with_eaves(cm, roof))
        }
        (None, Some(_)) if !report.violations.iter().any(is_about_footprint) => {
            "No height is allowed on this footprint with this roof.".to_string()
        }
        (None, _) => "No height is allowed on this footprint.".to_string(),
    });
    lines.extend(report.suggestion.as_ref().map(advice));
    lines.join("\n")
}
