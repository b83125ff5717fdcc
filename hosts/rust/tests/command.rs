//! Runs the caller as a resident's question would.
use std::{ffi::OsStr, fs::File, os::unix::ffi::OsStrExt, process::Command};

fn question(address: impl AsRef<OsStr>, numbers: &str) -> Command {
    let mut command = Command::new(env!("CARGO_BIN_EXE_map_service"));
    command.arg(address).args(numbers.split(' '));
    command
}

fn ask(address: impl AsRef<OsStr>, numbers: &str) -> Result<String, String> {
    let output = question(address, numbers).output().unwrap();
    if output.status.success() {
        Ok(String::from_utf8(output.stdout).unwrap())
    } else {
        Err(String::from_utf8(output.stderr).unwrap())
    }
}

#[test]
fn a_small_shed_fits() {
    assert_eq!(
        ask("Lindelaan 1", "100 2800 400 3100 250").unwrap(),
        "It fits.\nThe tallest on this footprint is 4.00 m.\n"
    );
}

#[test]
fn an_extension_into_the_garden_is_held_under_its_slope() {
    assert_eq!(
        ask("Lindelaan 1", "300 1400 950 1800 400").unwrap(),
        "It doesn't fit:\n\
         - Achtertuin: 4.00 m tall, but the slope from the right boundary allows 3.50 m\n\
         The tallest on this footprint is 3.50 m.\n"
    );
}

#[test]
fn a_second_shed_by_the_dike_gets_every_violation() {
    assert_eq!(
        ask("Lindelaan 3", "1500 2750 1900 3100 280").unwrap(),
        "It doesn't fit:\n\
         - Achtertuin: 34 m² built on, but the cap is 30 m²\n\
         - Dijk: 2.80 m tall, but the limit is 2.50 m\n\
         - Dijk: 1.00 m from the rear boundary, but 2.00 m is required\n\
         No height is allowed on this footprint.\n"
    );
}

#[test]
fn a_shed_with_a_roof_is_told_its_eaves_too() {
    assert_eq!(
        ask("Lindelaan 1", "0 2400 400 3000 450 x 200 180").unwrap(),
        "It fits.\nThe tallest on this footprint is 4.80 m, with eaves at 3.00 m.\n"
    );
    assert_eq!(
        ask("Lindelaan 1", "0 2400 400 3000 450 y 2700 180").unwrap(),
        "It doesn't fit:\n\
         - Achtertuin: 4.50 m tall, but the slope from the left boundary allows 3.00 m\n\
         The tallest on this footprint is 3.00 m, with eaves at 1.20 m.\n"
    );
}

#[test]
fn a_roof_that_leaves_no_room_for_walls_gets_no_height() {
    assert_eq!(
        ask("Lindelaan 1", "0 2400 400 3000 450 y 2700 300").unwrap(),
        "It doesn't fit:\n\
         - Achtertuin: 4.50 m tall, but the slope from the left boundary allows 3.00 m\n\
         No height is allowed on this footprint with this roof.\n"
    );
}

#[test]
fn a_roof_is_not_blamed_for_a_cap_or_a_setback_or_for_being_off_the_plot() {
    let footprint = "No height is allowed on this footprint.";
    let roof = "No height is allowed on this footprint with this roof.";
    for (numbers, last_line) in [
        ("0 1800 1000 2200 240 x 500 80", footprint),
        ("800 2000 1100 2300 240 x 950 80", footprint),
        ("300 50 600 350 240 x 450 100", footprint),
        ("300 150 600 350 240 x 450 100", roof),
    ] {
        assert_eq!(ask("Lindelaan 1", numbers).unwrap().lines().last(), Some(last_line));
    }
}

#[test]
fn a_shed_that_is_too_close_to_the_dike_is_told_how_far_to_move() {
    assert_eq!(
        ask("Lindelaan 3", "1500 2800 1800 3100 240").unwrap(),
        "It doesn't fit:\n\
         - Dijk: 1.00 m from the rear boundary, but 2.00 m is required\n\
         No height is allowed on this footprint.\n\
         Moved 1.00 m away from the rear boundary, the tallest is 2.50 m.\n"
    );
    assert_eq!(
        ask("Lindelaan 3", "1500 2800 1800 3100 240 y 2950 80").unwrap(),
        "It doesn't fit:\n\
         - Dijk: 1.00 m from the rear boundary, but 2.00 m is required\n\
         No height is allowed on this footprint.\n\
         Moved 1.00 m away from the rear boundary, the tallest is 2.50 m, with eaves at 1.70 m.\n"
    );
}

#[test]
fn a_suggestion_may_leave_just_1_cm_of_wall() {
    assert_eq!(
        ask("Lindelaan 1", "300 50 600 350 240 x 450 99").unwrap().lines().last().unwrap(),
        "Moved 0.50 m away from the front boundary, the tallest is 1.00 m, with eaves at 0.01 m."
    );
}

#[test]
fn a_shed_is_not_told_to_move_where_it_would_break_a_cap() {
    // Both stay beside the house. Moved, they'd leave 103 and 106 m² built on in Wonen, where the
    // cap is 104 m².
    let refusal = "It doesn't fit:\n\
         - Voortuin: 0.00 m from the front boundary, but 1.00 m is required\n\
         No height is allowed on this footprint.\n";
    assert_eq!(
        ask("Lindelaan 1", "0 0 300 1400 100").unwrap(),
        format!("{refusal}Moved 1.00 m away from the front boundary, the tallest is 1.00 m.\n")
    );
    assert_eq!(ask("Lindelaan 1", "0 0 300 1500 100").unwrap(), refusal);
}

#[test]
fn a_box_around_the_house_is_not_told_to_move() {
    assert_eq!(
        ask("Lindelaan 1", "0 0 1000 1400 100").unwrap(),
        "It doesn't fit:\n\
         - Voortuin: 0.00 m from the front boundary, but 1.00 m is required\n\
         No height is allowed on this footprint.\n"
    );
}

#[test]
fn a_bad_roof_is_refused() {
    let refusal = |roof| ask("Lindelaan 1", &format!("0 2400 400 3000 450 {roof}")).unwrap_err();
    for roof in ["x", "x 200", "z 200 180", "x 200 180 1"] {
        assert!(refusal(roof).starts_with("usage"));
    }
    assert_eq!(refusal("x 200 1.8"), "1.8 isn't a whole number\n");
    assert!(refusal("x 401 180").contains("ridge has to be within the footprint"));
    assert!(refusal("x 200 0").contains("rise has to be from 1 cm"));
    assert!(refusal("x 200 450").contains("leave the eaves at least 1 cm high"));
}

#[test]
fn a_bad_question_is_refused() {
    assert_eq!(ask("Lindelaan 2", "0 0 1 1 1").unwrap_err(), "there's no plot at Lindelaan 2\n");
    assert_eq!(ask("Lindelaan 1", "0 0 1 1 2.5").unwrap_err(), "2.5 isn't a whole number\n");
    assert!(ask("Lindelaan 1", "0 0 1 1").unwrap_err().starts_with("usage"));
    assert!(ask("Lindelaan 1", "1 0 0 1 1").unwrap_err().contains("west < east"));
}

#[test]
fn an_address_that_is_not_utf8_is_refused() {
    let latin1 = OsStr::from_bytes(b"Cura\xe7aostraat 1");
    assert_eq!(
        ask(latin1, "0 0 1 1 1").unwrap_err(),
        "there's no plot at Cura\u{fffd}aostraat 1\n"
    );
}

#[test]
fn a_full_disk_is_an_ordinary_failure() {
    let full = || File::options().write(true).open("/dev/full").unwrap();
    let shed = || question("Lindelaan 1", "100 2800 400 3100 250");

    let output = shed().stdout(full()).output().unwrap();
    assert_eq!(output.status.code(), Some(1));
    assert_eq!(output.stderr, b"No space left on device (os error 28)\n");

    // With nowhere to say why, the exit code still tells.
    assert_eq!(shed().stdout(full()).stderr(full()).status().unwrap().code(), Some(1));
}

#[test]
fn a_whole_number_beyond_64_bits_is_called_out_of_range() {
    for number in ["9223372036854775808", "-9223372036854775809"] {
        let refusal = ask("Lindelaan 1", &format!("{number} 0 1 1 1")).unwrap_err();
        assert_eq!(refusal, format!("{number} is out of range\n"));
    }
}
