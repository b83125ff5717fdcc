//! Answers one resident's question about the Lindelaan.
use map_service::{answer, lindelaan, plot_at, rect};
use std::io::{self, Write};
use std::num::IntErrorKind::{NegOverflow, PosOverflow};
use std::{env, error::Error, process::ExitCode};
use stet_plotfit::{check, Proposal, Ridge, Roof};

const USAGE: &str =
    "usage: map_service ADDRESS WEST SOUTH EAST NORTH HEIGHT [x|y RIDGE RISE], in centimeters";

fn cm(text: &str) -> Result<i64, String> {
    text.parse::<i64>().map_err(|error| match error.kind() {
        PosOverflow | NegOverflow => format!("{text} is out of range"),
        _ => format!("{text} isn't a whole number"),
    })
}

/// A ridge at an x runs north-south, and one at a y runs east-west.
fn parse_roof(args: &[String]) -> Result<Option<Roof>, String> {
    let (ridge, rise) = match args {
        [] => return Ok(None),
        [axis, at, rise] if axis == "x" => (Ridge::NorthSouth(cm(at)?), rise),
        [axis, at, rise] if axis == "y" => (Ridge::EastWest(cm(at)?), rise),
        _ => return Err(USAGE.into()),
    };
    Ok(Some(Roof { ridge, rise: cm(rise)? }))
}

fn ask(args: &[String]) -> Result<String, Box<dyn Error>> {
    let [address, west, south, east, north, height, rest @ ..] = args else {
        return Err(USAGE.into());
    };
    let roof = parse_roof(rest)?;
    let footprint = rect(cm(west)?, cm(south)?, cm(east)?, cm(north)?);
    let plot = plot_at(address).ok_or(format!("there's no plot at {address}"))?;
    let proposal = Proposal { footprint, height: cm(height)?, roof };
    let report = check(&lindelaan()?, &plot, &proposal)?;
    Ok(answer(&report, proposal.roof.as_ref()))
}

fn main() -> ExitCode {
    let args: Vec<_> = env::args_os().skip(1).map(|arg| arg.to_string_lossy().into()).collect();
    match ask(&args).and_then(|answer| Ok(writeln!(io::stdout(), "{answer}")?)) {
        Ok(()) => ExitCode::SUCCESS,
        Err(error) => {
            // If this can't be written either, only the exit code is left.
            let _ = writeln!(io::stderr(), "{error}");
            ExitCode::FAILURE
        }
    }
}
