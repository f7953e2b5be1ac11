// The text of the replies. Each is one line, which begins with `ok` or with `error` and a code.
import ./air_table { AirTable, Amount }
import ./command { BadLine }
import ./pressure { Hoses }
import ./refusal { Refusal }
import ./test_set { TestSet }

pub const ok = "ok"

pub fn bad_line(problem: BadLine) -> Text {
  match problem {
    :unknown_command => "error unknown-command"
    :bad_arguments(usage) => "error usage {usage}"
  }
}

pub fn refused(reason: Refusal) -> Text {
  "error {reason.name.replace("_", "-")} {reason.explanation}"
}

pub fn reading(set: TestSet, air: AirTable) -> Text {
  "ok state={set.status().name} {describe(set.hoses, air)}"
}

pub fn target(set: TestSet, air: AirTable) -> Text { "ok {describe(set.target, air)}" }

fn describe(hoses: Hoses, air: AirTable) -> Text {
  [
    "altitude={amount(air.altitude.amount_at(hoses.static), "ft")}",
    "airspeed={amount(air.airspeed.amount_at(hoses.difference()), "kt")}",
    "static={hoses.static}Pa",
    "pitot={hoses.pitot}Pa",
    "difference={hoses.difference()}Pa",
  ].join(" ")
}

fn amount(value: Amount?, unit: Str) -> Text {
  if value is some(known) { "{F64(known).to_fixed(1)}{unit}" } else { "off-table" }
}
