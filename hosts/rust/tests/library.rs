//! Tests of what crosses between Rust and the library.
use map_service::{answer, district, lindelaan, plot_at, rect};
use std::thread;
use stet_plotfit::{check, stet, Boundary, Finding, Plan, PlanError, Proposal, Rule, Violation};
use stet_plotfit::{Direction, Pitch, Plot, Ridge, Roof, Slope, Suggestion};

#[test]
fn a_bad_plan_arrives_as_its_own_error() {
    let zone = |name| district(name, &[rect(0, 0, 9, 9)], &[Rule::MaxHeight(300)]);
    let open = district("b", &[rect(9, 0, 18, 9)], &[]);
    let of = |rects| district("b", rects, &[Rule::MaxHeight(300)]);
    let crossed = [rect(9, 0, 18, 9), rect(17, 8, 20, 20)];
    for (second, expected, words) in [
        (zone("a"), PlanError::DuplicateName("a".into()), "the name a is used twice"),
        (open, PlanError::NoHeightLimit("b".into()), "zone b has no height limit"),
        (zone("b"), PlanError::ZonesOverlap("a".into(), "b".into()), "zones a and b overlap"),
        (of(&[]), PlanError::NoRectangles("b".into()), "b has no rectangles"),
        (of(&crossed), PlanError::OverlapsItself("b".into()), "b overlaps itself"),
    ] {
        let Err(stet::Error::Failed(error)) = Plan::compile(&[zone("a"), second], &[]) else {
            panic!("the plan should have been refused")
        };
        assert_eq!(error, expected);
        assert_eq!(error.to_string(), words);
    }
}

#[test]
fn each_violation_arrives_with_its_part_and_numbers() {
    let (plan, plot) = (lindelaan().unwrap(), plot_at("Lindelaan 3").unwrap());
    let footprint = rect(1900, 2550, 2010, 3050);
    let report = check(&plan, &plot, &Proposal { footprint, height: 260, roof: None }).unwrap();

    let on_dike = |rule, limit, actual| {
        let pieces = vec![rect(1900, 2600, 2000, 3050)];
        Violation::BrokenRule(Finding { district: "Dijk".into(), rule, pieces, limit, actual })
    };
    let expected = [
        Violation::OffPlot(10 * 500),
        on_dike(Rule::MaxHeight(250), 250, 260),
        on_dike(Rule::Setback(Boundary::Rear, 200), 200, 150),
    ];
    assert_eq!(report.violations, expected);
}

#[test]
fn the_pieces_of_a_shed_in_an_l_shaped_yard_arrive_in_the_order_of_the_plan() {
    let rects = [rect(0, 1500, 1000, 3000), rect(700, 500, 1000, 1500)];
    let yard = district("Erf", &rects, &[Rule::MaxHeight(300), Rule::MaxBuiltArea(300_000)]);
    let plan = Plan::compile(&[yard], &[]).unwrap();
    let plot = Plot { bounds: rect(0, 0, 1000, 3000), street: Direction::South, buildings: vec![] };
    let shed = Proposal { footprint: rect(700, 700, 1000, 2300), height: 300, roof: None };

    let report = check(&plan, &plot, &shed).unwrap();
    let [violation @ Violation::BrokenRule(finding)] = &report.violations[..] else {
        panic!("{report:?}")
    };
    assert_eq!(violation.to_string(), "Erf: 48 m² built on, but the cap is 30 m²");
    assert_eq!(finding.pieces, [rect(700, 1500, 1000, 2300), rect(700, 700, 1000, 1500)]);
}

#[test]
fn a_suggestion_arrives_with_its_moved_box_and_is_worded_with_its_boundary() {
    let bounds = rect(0, 0, 1000, 1000);
    let plot = Plot { bounds, street: Direction::South, buildings: vec![] };
    let roof = |x| Some(Roof { ridge: Ridge::NorthSouth(x), rise: 80 });
    let shed = Proposal { footprint: rect(400, 400, 600, 600), height: 240, roof: roof(500) };
    for (boundary, word, footprint, ridge) in [
        (Boundary::Front, "front", rect(400, 405, 600, 605), 500),
        (Boundary::Rear, "rear", rect(400, 395, 600, 595), 500),
        (Boundary::Left, "left", rect(405, 400, 605, 600), 505),
        (Boundary::Right, "right", rect(395, 400, 595, 600), 495),
    ] {
        let rules = [Rule::MaxHeight(300), Rule::Setback(boundary, 405)];
        let plan = Plan::compile(&[district("Erf", &[bounds], &rules)], &[]).unwrap();
        let report = check(&plan, &plot, &shed).unwrap();
        let moved =
            Suggestion { boundary, distance: 5, footprint, roof: roof(ridge), tallest: 300 };
        assert_eq!(report.suggestion, Some(moved));

        let last_line = format!(
            "\nMoved 0.05 m away from the {word} boundary, the tallest is 3.00 m, with eaves at 2.20 m."
        );
        assert!(answer(&report, shed.roof.as_ref()).ends_with(&last_line));
    }
}

#[test]
fn under_limits_above_0_cm_a_roof_is_blamed_just_where_a_flat_top_would_be_allowed() {
    let rules = [
        Rule::MaxHeight(100),
        Rule::Slope(Slope { from: Boundary::Left, base: 50, rise: 0, run: 1 }),
        Rule::MaxEaves(50),
        Rule::MaxPitch(Pitch { rise: 1, run: 2 }),
        Rule::Setback(Boundary::Front, 600),
        Rule::MaxBuiltArea(10_000),
        Rule::MaxCoverage(1),
    ];
    let plot = Plot { bounds: rect(0, 0, 1000, 1000), street: Direction::South, buildings: vec![] };
    let zone = district("Erf", &[rect(200, 0, 1000, 1000)], &[Rule::MaxHeight(300)]);
    let roof = Roof { ridge: Ridge::EastWest(600), rise: 100 };

    // The shed meets each pair of rules, on unzoned land, in the zone and partly off the plot.
    for pair in rules.iter().flat_map(|a| rules.iter().map(move |b| [a.clone(), b.clone()])) {
        let overlay = district("Pad", &[plot.bounds], &pair);
        let plan = Plan::compile(&[zone.clone()], &[overlay]).unwrap();
        for west in [100, 400, 900] {
            let footprint = rect(west, 500, west + 200, 700);
            let ask = |roof| check(&plan, &plot, &Proposal { footprint, height: 240, roof });
            let (roofed, flat) = (ask(Some(roof.clone())).unwrap(), ask(None).unwrap());
            let words = answer(&roofed, Some(&roof));
            let is_at_fault = roofed.tallest.is_none() && flat.tallest.is_some();
            assert_eq!(words.contains("with this roof"), is_at_fault, "{words}");
        }
    }
}

#[test]
fn under_a_height_limit_of_0_cm_a_roof_is_blamed_though_a_flat_top_is_not_allowed_either() {
    let house = rect(0, 500, 700, 1500);
    let yard = [rect(700, 500, 1000, 1500), rect(0, 1500, 1000, 3000)];
    let zones = [
        district("Wonen", &[house], &[Rule::MaxHeight(900)]),
        district("Erf", &yard, &[Rule::MaxHeight(500)]),
    ];
    let view = district("Zicht", &[yard[1]], &[Rule::MaxHeight(0)]);
    let plan = Plan::compile(&zones, &[view]).unwrap();
    let plot =
        Plot { bounds: rect(0, 0, 1000, 3000), street: Direction::South, buildings: vec![house] };

    let pitched = Roof { ridge: Ridge::NorthSouth(200), rise: 100 };
    for (roof, last_line) in [
        (Some(pitched), "No height is allowed on this footprint with this roof."),
        (None, "No height is allowed on this footprint."),
    ] {
        let shed = Proposal { footprint: rect(0, 2400, 400, 2800), height: 250, roof };
        let report = check(&plan, &plot, &shed).unwrap();
        assert_eq!(answer(&report, shed.roof.as_ref()).lines().last(), Some(last_line));
    }
}

#[test]
fn a_rectangle_that_is_empty_or_off_the_map_is_rejected() {
    for bounds in [rect(0, 0, 0, 9), rect(0, 9, 9, 0), rect(0, 0, 1_000_000_001, 9)] {
        let result = Plan::compile(&[], &[district("a", &[bounds], &[])]);
        let Err(stet::Error::Call(error)) = result else { panic!("it should have been rejected") };
        assert_eq!(error.kind, stet::ErrorKind::InvalidArgument);
    }
}

#[test]
fn a_bad_height_is_rejected_and_the_plan_still_works() {
    let (plan, plot) = (lindelaan().unwrap(), plot_at("Lindelaan 1").unwrap());
    let ask = |height| {
        check(&plan, &plot, &Proposal { footprint: rect(0, 400, 9, 409), height, roof: None })
    };
    for height in [0, -1, 1_000_000_001, i64::MAX] {
        assert_eq!(ask(height).unwrap_err().kind, stet::ErrorKind::InvalidArgument);
    }
    assert_eq!(ask(1).unwrap().tallest, Some(900));
}

#[test]
fn a_roof_that_does_not_fit_its_box_is_rejected_with_the_reason() {
    let (plan, plot) = (lindelaan().unwrap(), plot_at("Lindelaan 1").unwrap());
    let ask = |ridge, rise| {
        let roof = Some(Roof { ridge, rise });
        check(&plan, &plot, &Proposal { footprint: rect(0, 2400, 400, 3000), height: 450, roof })
    };
    let (x, y) = (Ridge::NorthSouth, Ridge::EastWest);
    for (ridge, rise) in [(x(0), 1), (x(400), 449), (y(2400), 1), (y(3000), 449)] {
        assert!(ask(ridge, rise).is_ok());
    }

    let outside = "ridge has to be within the footprint";
    let (bad_rise, no_wall) = ("rise has to be from 1 cm", "leave the eaves at least 1 cm high");
    for (ridge, rise, reason) in [
        (x(-1), 180, outside),
        (x(401), 180, outside),
        (x(2700), 180, outside),
        (y(2399), 180, outside),
        (y(3001), 180, outside),
        (y(200), 180, outside),
        (x(200), 0, bad_rise),
        (x(200), i64::MIN, bad_rise),
        (x(200), i64::MAX, bad_rise),
        (x(200), 450, no_wall),
    ] {
        let error = ask(ridge, rise).unwrap_err();
        assert_eq!(error.kind, stet::ErrorKind::InvalidArgument);
        assert!(error.to_string().contains(reason), "{error}");
    }
}

/// README.md's 10,000 km. The proofs take their ranges from the library's own types, so they
/// wouldn't notice one that had shrunk.
const FARTHEST: i64 = 1_000_000_000;

#[test]
fn each_number_in_a_rule_is_accepted_to_the_ends_of_its_range_and_no_further() {
    fn slope(base: i64, rise: i64, run: i64) -> Rule {
        Rule::Slope(Slope { from: Boundary::Left, base, rise, run })
    }

    let ranges: [(fn(i64) -> Rule, i64, i64); 10] = [
        (Rule::MaxHeight, 0, FARTHEST),
        (|base| slope(base, 1, 1), 0, FARTHEST),
        (|rise| slope(1, rise, 1), 0, FARTHEST),
        (|run| slope(1, 1, run), 1, FARTHEST),
        (|least| Rule::Setback(Boundary::Rear, least), 0, FARTHEST),
        (Rule::MaxBuiltArea, 0, i64::MAX),
        (Rule::MaxCoverage, 0, 100),
        (Rule::MaxEaves, 0, FARTHEST),
        (|rise| Rule::MaxPitch(Pitch { rise, run: 1 }), 0, FARTHEST),
        (|run| Rule::MaxPitch(Pitch { rise: 1, run }), 1, FARTHEST),
    ];
    for (rule, low, high) in ranges {
        for number in [low - 1, low, high, high.saturating_add(1)] {
            let rejection =
                match Plan::compile(&[], &[district("a", &[rect(0, 0, 9, 9)], &[rule(number)])]) {
                    Ok(_) => None,
                    Err(stet::Error::Call(error)) => Some(error.kind),
                    Err(error) => panic!("{error}"),
                };
            let is_outside = number < low || number > high;
            let expected = is_outside.then_some(stet::ErrorKind::InvalidArgument);
            assert_eq!(rejection, expected, "{:?}", rule(number));
        }
    }
}

#[test]
fn a_question_is_answered_to_the_edges_of_the_map_and_no_further() {
    let map = rect(-FARTHEST, -FARTHEST, FARTHEST, FARTHEST);
    let plan =
        Plan::compile(&[district("all", &[map], &[Rule::MaxHeight(FARTHEST)])], &[]).unwrap();
    let ask = |bounds, building, footprint| {
        let plot = Plot { bounds, street: Direction::South, buildings: vec![map, building] };
        check(&plan, &plot, &Proposal { footprint, height: FARTHEST, roof: None })
    };
    let report = ask(map, map, map).unwrap();
    assert_eq!((report.violations, report.tallest), (vec![], Some(FARTHEST)));

    for bad in [rect(-FARTHEST - 1, 0, 9, 9), rect(0, 0, 9, FARTHEST + 1), rect(0, 9, 9, 9)] {
        for result in [ask(bad, map, map), ask(map, bad, map), ask(map, map, bad)] {
            assert_eq!(result.unwrap_err().kind, stet::ErrorKind::InvalidArgument);
        }
    }
}

#[test]
fn threads_share_a_plan_and_each_tallest_height_is_the_last_that_passes() {
    let (plan, plot) = (&lindelaan().unwrap(), &plot_at("Lindelaan 3").unwrap());
    thread::scope(|scope| {
        for west in (1000..1800).step_by(100) {
            scope.spawn(move || {
                for south in 100..2800 {
                    let footprint = rect(west, south, west + 200, south + 200);
                    let ask = |height| {
                        check(plan, plot, &Proposal { footprint, height, roof: None }).unwrap()
                    };
                    let tallest = ask(1).tallest.unwrap();
                    assert_eq!(ask(tallest).violations, []);
                    assert_ne!(ask(tallest + 1).violations, []);
                }
            });
        }
    });
}
