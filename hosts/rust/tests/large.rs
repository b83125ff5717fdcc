//! Plans and plots far larger than a municipality's. Run with `--nocapture` to see the times.
use map_service::{district, rect};
use std::time::Instant;
use stet_plotfit::{check, Direction, District, Plan, Plot, Proposal, Rule, Violation};
use stet_plotfit::{Boundary, Pitch, Ridge, Roof, Slope};

fn timed<T>(what: &str, work: impl FnOnce() -> T) -> T {
    let start = Instant::now();
    let result = work();
    println!("{what}: {:.1?}", start.elapsed());
    result
}

/// Square zones of 10 m, each a centimeter lower than the one before.
fn grid(columns: i64, rows: i64) -> Vec<District> {
    let zone = |at: i64| {
        let (x, y) = (at % columns * 1000, at / columns * 1000);
        let rules = [Rule::MaxHeight(columns * rows - at), Rule::MaxCoverage(100)];
        district(&format!("zone {at}"), &[rect(x, y, x + 1000, y + 1000)], &rules)
    };
    (0..columns * rows).map(zone).collect()
}

#[test]
fn up_to_a_hundred_thousand_zones() {
    // In a single column, compiling compares every pair of zones, so that one is shorter.
    for (columns, rows) in [(400, 250), (100_000, 1), (1, 10_000)] {
        println!("{columns} by {rows} zones");
        let zones = grid(columns, rows);
        let plan = timed("  compile", || Plan::compile(&zones, &[])).unwrap();
        let bounds = rect(0, 0, columns * 1000, rows * 1000);
        let plot = Plot { bounds, street: Direction::South, buildings: vec![] };

        let shed = Proposal { footprint: rect(0, 0, 300, 200), height: 250, roof: None };
        let report = timed("  a shed", || check(&plan, &plot, &shed)).unwrap();
        assert_eq!((report.violations.len(), report.tallest), (0, Some(columns * rows)));

        let hall = Proposal { footprint: bounds, height: 250, roof: None };
        let report = timed("  a box over all of them", || check(&plan, &plot, &hall)).unwrap();
        assert_eq!((report.violations.len(), report.tallest), (249, Some(1)));
    }
}

#[test]
fn up_to_a_hundred_thousand_rectangles_in_four_zones() {
    for (columns, rows) in [(400, 250), (100_000, 1), (1, 10_000)] {
        println!("{columns} by {rows} rectangles");
        let rects: Vec<_> = grid(columns, rows).iter().map(|zone| zone.rects[0]).collect();
        let zone = |first: usize| {
            let every_fourth: Vec<_> = rects[first..].iter().step_by(4).copied().collect();
            let rules = [Rule::MaxHeight(300), Rule::MaxCoverage(50)];
            district(&format!("zone {first}"), &every_fourth, &rules)
        };
        let zones = [0, 1, 2, 3].map(zone);
        let plan = timed("  compile", || Plan::compile(&zones, &[])).unwrap();
        let bounds = rect(0, 0, columns * 1000, rows * 1000);
        let plot = Plot { bounds, street: Direction::South, buildings: vec![] };

        let shed = Proposal { footprint: rect(0, 0, 300, 200), height: 250, roof: None };
        let report = timed("  a shed", || check(&plan, &plot, &shed)).unwrap();
        assert_eq!((report.violations.len(), report.tallest), (0, Some(300)));

        let hall = Proposal { footprint: bounds, height: 250, roof: None };
        let report = timed("  a box over all of them", || check(&plan, &plot, &hall)).unwrap();
        assert_eq!((report.violations.len(), report.tallest), (4, None));
        let ground = columns * rows / 4 * 1_000_000;
        for (violation, zone) in report.violations.iter().zip(&zones) {
            let Violation::BrokenRule(finding) = violation else { panic!("{violation}") };
            assert_eq!((finding.limit, finding.actual), (ground / 2, ground));
            assert!(finding.pieces == zone.rects);
        }
    }
}

#[test]
fn one_roof_over_a_hundred_thousand_rectangles() {
    let rects: Vec<_> = grid(400, 250).iter().map(|zone| zone.rects[0]).collect();
    let rules = [
        Rule::MaxHeight(800),
        Rule::Slope(Slope { from: Boundary::Left, base: 300, rise: 1, run: 300 }),
        Rule::MaxEaves(400),
        Rule::MaxPitch(Pitch { rise: 1, run: 1000 }),
    ];
    let plan = Plan::compile(&[district("all", &rects, &rules)], &[]).unwrap();
    let bounds = rect(0, 0, 400_000, 250_000);
    let plot = Plot { bounds, street: Direction::South, buildings: vec![] };
    let numbers = |what, footprint, roof| {
        let hall = Proposal { footprint, height: 900, roof };
        let report = timed(what, || check(&plan, &plot, &hall)).unwrap();
        let of = |violation: &Violation| match violation {
            Violation::BrokenRule(finding) => (finding.limit, finding.actual),
            _ => panic!("{violation}"),
        };
        report.violations.iter().map(of).collect::<Vec<_>>()
    };

    let roof = |x| Some(Roof { ridge: Ridge::NorthSouth(x), rise: 450 });
    assert_eq!(
        numbers("a shed with a roof", rect(0, 0, 300, 200), roof(150)),
        [(800, 900), (300, 900), (400, 450), (0, 450)]
    );
    assert_eq!(numbers("a flat top over all", bounds, None), [(800, 900), (300, 900), (400, 900)]);
    assert_eq!(
        numbers("a roof over all", bounds, roof(250_500)),
        [(800, 900), (750, 900), (400, 450), (149, 450)]
    );
}

#[test]
fn a_move_over_a_hundred_thousand_zones() {
    let bounds = rect(0, 0, 400_000, 250_000);
    let path = district("path", &[bounds], &[Rule::Setback(Boundary::Left, 1000)]);
    let plan = Plan::compile(&grid(400, 250), &[path]).unwrap();
    let plot = Plot { bounds, street: Direction::South, buildings: vec![] };
    let ask = |what, footprint| {
        let proposal = Proposal { footprint, height: 250, roof: None };
        let report = timed(what, || check(&plan, &plot, &proposal)).unwrap();
        let moved = report.suggestion.unwrap();
        (report.violations.len(), moved.footprint, moved.tallest)
    };

    assert_eq!(ask("moving a shed", rect(0, 0, 300, 200)), (1, rect(1000, 0, 1300, 200), 99_999));
    assert_eq!(
        ask("moving a box over nearly all", rect(0, 0, 399_000, 250_000)),
        (249, rect(1000, 0, 400_000, 250_000), 1)
    );
}

#[test]
fn a_move_past_a_hundred_thousand_ditches() {
    // The gaps are 1 cm too narrow for the shed, and the farthest ditch comes first.
    let ditches: Vec<_> =
        (0..100_000).rev().map(|at| rect(at * 300, 0, at * 300 + 1, 200)).collect();
    let bounds = rect(0, 0, 31_000_000, 1000);
    let zones = [district("yard", &[bounds], &[Rule::MaxHeight(300)])];
    let rules = [Rule::Setback(Boundary::Left, bounds.east)];
    let as_one = vec![district("ditches", &ditches, &rules)];
    let alone = |(at, ditch)| district(&format!("ditch {at}"), &[ditch], &rules);
    let as_many = ditches.iter().copied().enumerate().map(alone).collect();

    let plot = Plot { bounds, street: Direction::South, buildings: vec![] };
    let shed = Proposal { footprint: rect(0, 0, 300, 200), height: 250, roof: None };
    for (what, overlays) in [("in one overlay", as_one), ("in as many overlays", as_many)] {
        let plan = Plan::compile(&zones, &overlays).unwrap();
        let moved = timed(what, || check(&plan, &plot, &shed)).unwrap().suggestion.unwrap();
        assert_eq!((moved.distance, moved.tallest), (99_999 * 300 + 1, 300));
    }
}

#[test]
fn ten_thousand_overlapping_buildings() {
    let bounds = rect(0, 0, 20_000, 20_000);
    let zone = district("yard", &[bounds], &[Rule::MaxHeight(300), Rule::MaxBuiltArea(0)]);
    let plan = Plan::compile(&[zone], &[]).unwrap();

    // Each is a centimeter north and east of the one before, and so adds a thin L.
    let buildings: Vec<_> = (0..10_000).map(|at| rect(at, at, at + 5000, at + 5000)).collect();
    let story = Proposal { footprint: buildings[0], height: 250, roof: None };
    let plot = Plot { bounds, street: Direction::South, buildings };
    let report = timed("a story on 10,000 buildings", || check(&plan, &plot, &story)).unwrap();
    assert_eq!((report.violations, report.tallest), (vec![], Some(300)));

    // The second building covers all of the extra column but its southernmost square.
    let wider = Proposal { footprint: rect(0, 0, 5001, 5000), height: 250, roof: None };
    let report = timed("with 1 cm² of new ground", || check(&plan, &plot, &wider)).unwrap();
    let [Violation::BrokenRule(finding)] = &report.violations[..] else { panic!("{report:?}") };
    assert_eq!(finding.actual, 5000 * 5000 + 9999 * 9999 + 1);
}
