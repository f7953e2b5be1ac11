// The text of the replies. Each is one line, which begins with `ok` or with `error` and a code.
import ./air_table { AirTable, Amount, Scale }
import ./command { BadLine }
import ./figures { Figures }
import ./leak_check { Report }
import ./limits { ClientLimits }
import ./pressure { SignedPressure }
import ./rates { ClientRate, ClientRates }
import ./refusal { Refusal }
import ./test_set { TestSet }
import ./units { Unit, Units }

pub const ok = "ok"
pub const line_too_long = "error line-too-long"
pub const server_full = "error server-full"

pub const unfinished_line =
  "error unfinished-line the last line has no newline, so it may have been cut short"

pub fn bad_line(problem: BadLine) -> Text {
  match problem {
    :unknown_command => "error unknown-command"
    :bad_arguments(verb) => "error usage {verb.usage}"
  }
}

pub fn refused(reason: Refusal) -> Text {
  "error {reason.name.replace("_", "-")} {reason.explanation}"
}

pub fn reading(set: TestSet, air: AirTable, units: Units) -> Text {
  "ok state={set.status().name} {describe(Figures.of(set.hoses, air), units)}"
}

pub fn target(set: TestSet, air: AirTable, units: Units) -> Text {
  "ok {describe(Figures.of(set.target, air), units)}"
}

// Gives each figure's change per minute, over the last second.
pub fn trend(set: TestSet, air: AirTable, units: Units) -> Text {
  rates = Figures.of(set.hoses_a_second_ago(), air).rates_to(Figures.of(set.hoses, air), 1)
  "ok {describe(rates, units, suffix: "/min")}"
}

// Gives each figure's change per minute, over the whole check.
pub fn leak_report(report: Report, air: AirTable, units: Units) -> Text {
  rates = Figures.of(report.start, air).rates_to(Figures.of(report.end, air), report.seconds)
  "ok seconds={report.seconds} {describe(rates, units, suffix: "/min")}"
}

pub fn chosen_rates(rates: ClientRates, units: Units) -> Text {
  "ok altitude={rate(rates.altitude, units.altitude)} airspeed={rate(rates.airspeed, units.airspeed)}"
}

fn rate(chosen: ClientRate?, unit: Unit) -> Text {
  if chosen is some(known) { "{unit.show_amount(known)}/min" } else { "max" }
}

pub fn chosen_limits(limits: ClientLimits, air: AirTable, units: Units) -> Text {
  altitude = top_of_scale(limits.min_static, air.altitude, units.altitude)
  airspeed = top_of_scale(limits.max_difference, air.airspeed, units.airspeed)
  "ok altitude={altitude} airspeed={airspeed}"
}

fn top_of_scale(limit: SignedPressure?, scale: Scale, unit: Unit) -> Text {
  pressure = limit else return "max"
  unit.show_amount(scale.amount_at(pressure) else panic("a limit comes from the table"))
}

pub fn chosen_units(units: Units) -> Text {
  "ok altitude={units.altitude.label} airspeed={units.airspeed.label} pressure={units.pressure.label}"
}

fn describe(figures: Figures, units: Units, suffix: Str = "") -> Text {
  [
    "altitude={amount(figures.altitude, units.altitude, suffix)}",
    "airspeed={amount(figures.airspeed, units.airspeed, suffix)}",
    "static={units.pressure.show_pressure(figures.static)}{suffix}",
    "pitot={units.pressure.show_pressure(figures.pitot)}{suffix}",
    "difference={units.pressure.show_pressure(figures.difference)}{suffix}",
  ].join(" ")
}

fn amount(value: Amount?, unit: Unit, suffix: Str) -> Text {
  if value is some(known) { "{unit.show_amount(known)}{suffix}" } else { "off-table" }
}
