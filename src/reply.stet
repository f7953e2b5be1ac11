// The text of the replies. Each is one line, which begins with `ok` or with `error` and a code.
import ./air_table { AirTable, Amount }
import ./command { BadLine }
import ./figures { Figures }
import ./leak_check { Report }
import ./refusal { Refusal }
import ./test_set { TestSet }

pub const ok = "ok"

pub fn bad_line(problem: BadLine) -> Text {
  match problem {
    :unknown_command => "error unknown-command"
    :bad_arguments(usage) => "error usage {usage}"
  }
}

pub fn refused(reason: Refusal) -> Text {
  "error {reason.name.replace("_", "-")} {reason.explanation}"
}

pub fn reading(set: TestSet, air: AirTable) -> Text {
  "ok state={set.status().name} {describe(Figures.of(set.hoses, air))}"
}

pub fn target(set: TestSet, air: AirTable) -> Text { "ok {describe(Figures.of(set.target, air))}" }

// Gives each figure's change per minute, over the whole check.
pub fn leak_report(report: Report, air: AirTable) -> Text {
  rates = Figures.of(report.start, air).rates_to(Figures.of(report.end, air), report.seconds)
  "ok seconds={report.seconds} {describe(rates, suffix: "/min")}"
}

fn describe(figures: Figures, suffix: Str = "") -> Text {
  [
    "altitude={amount(figures.altitude, "ft{suffix}")}",
    "airspeed={amount(figures.airspeed, "kt{suffix}")}",
    "static={figures.static}Pa{suffix}",
    "pitot={figures.pitot}Pa{suffix}",
    "difference={figures.difference}Pa{suffix}",
  ].join(" ")
}

type Tenths = Decimal(1)

fn amount(value: Amount?, unit: Str) -> Text {
  known = value else return "off-table"
  "{Tenths.from_decimal(known, :half_even) else panic("rounding makes it smaller")}{unit}"
}
