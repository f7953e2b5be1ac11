// The commands of the protocol, and how a line is read as one.
import ./air_table { Amount, Quantity }
import ./leak { Leak, Percent }
import ./leak_check { CheckSeconds }
import ./units { Unit }

type Seconds = Decimal(3)
type WholeSeconds = Decimal(0)  // This can still be written as 10.0.

// How long a wait may last, which is at most a day.
type WaitSeconds = Seconds where 0 <= it <= 86_400

// A minute's change in the connection's units, before it's converted to feet or knots.
pub type ClientRateAsTyped = Amount where 1 <= it <= 100_000

// Altitudes, airspeeds, rates and limits are in the connection's units.
pub type Command =
  | read_hoses
  | read_target
  | read_trend
  | aim(altitude: Amount?, airspeed: Amount?)
  | read_rates
  | set_rate(Quantity, ClientRateAsTyped?)
  | read_limits
  | set_limit(Quantity, Amount?)
  | hold
  | go_to_ground
  | vent
  | set_leaks(static: Leak?, pitot: Leak?)
  | start_leak_check(CheckSeconds)
  | read_leak_report
  | choose_units(List<Unit>)
  | wait(timeout: Duration)

pub type BadLine = unknown_command | bad_arguments(Verb)

pub table Verb | usage: Str {
  read         | "read"
  target       | "target"
  trend        | "trend"
  goto         | "goto ALTITUDE AIRSPEED"
  altitude     | "altitude ALTITUDE"
  airspeed     | "airspeed AIRSPEED"
  rate         | "rate [altitude|airspeed PER_MINUTE|max]"
  limit        | "limit [altitude|airspeed N|max]"
  hold         | "hold"
  ground       | "ground"
  vent         | "vent"
  leak         | "leak static|pitot PERCENT_PER_MINUTE"
  check        | "check SECONDS"
  report       | "report"
  units        | "units [ft|m] [kt|km/h|mph] [Pa|hPa|inHg]"
  wait         | "wait SECONDS"
}

// Returns the word that this command's line began with.
pub fn Command.verb(self) -> Verb {
  match self {
    :read_hoses => :read
    :read_target => :target
    :read_trend => :trend
    :aim(_, none) => :altitude
    :aim(none, _) => :airspeed
    :aim(_, _) => :goto
    :read_rates | :set_rate(_, _) => :rate
    :read_limits | :set_limit(_, _) => :limit
    :hold => :hold
    :go_to_ground => :ground
    :vent => :vent
    :set_leaks(_, _) => :leak
    :start_leak_check(_) => :check
    :read_leak_report => :report
    :choose_units(_) => :units
    :wait(_) => :wait
  }
}

// Whether that's the line's first word, in any case and spacing.
pub spec fn begins_with(line: Str, word: Str) -> Bool {
  line.lower_ascii().words().list().first() == some(word)
}

pub fn parse(line: Str) -> Command {
  claim is_ground(line) == (succeeds and result is :go_to_ground)
  claim if succeeds { begins_with(line, result.verb().name) }

  lower = line.lower_ascii()
  words = lower.words().list()
  verb = Verb.from_name(words.first() else "") else fail BadLine.unknown_command
  with_arguments(verb, words[1..]) else fail BadLine.bad_arguments(verb)
}

// `ground` is taken where no other command is: without its newline, and by a full server.
pub fn is_ground(line: Str) -> Bool { line.lower_ascii().words().list() is ["ground"] }

fn with_arguments(verb: Verb, arguments: [Str]) -> Command? {
  match (verb, arguments) {
    (:read, []) => :read_hoses
    (:target, []) => :read_target
    (:trend, []) => :read_trend
    (:goto, [altitude, airspeed]) => :aim(try Amount.read(altitude), try Amount.read(airspeed))
    (:altitude, [altitude]) => :aim(try Amount.read(altitude), none)
    (:airspeed, [airspeed]) => :aim(none, try Amount.read(airspeed))
    (:rate, []) => :read_rates
    (:rate, [name, "max"]) => :set_rate(try Quantity.from_name(name), none)
    (:rate, [name, rate]) => :set_rate(try Quantity.from_name(name), try read_rate(rate))
    (:limit, []) => :read_limits
    (:limit, [name, "max"]) => :set_limit(try Quantity.from_name(name), none)
    (:limit, [name, top]) => :set_limit(try Quantity.from_name(name), try Amount.read(top))
    (:hold, []) => :hold
    (:ground, []) => :go_to_ground
    (:vent, []) => :vent
    (:leak, ["static", size]) => :set_leaks(try read_leak(size), none)
    (:leak, ["pitot", size]) => :set_leaks(none, try read_leak(size))
    (:check, [seconds]) => :start_leak_check(try read_check_seconds(seconds))
    (:report, []) => :read_leak_report
    (:units, _) => :choose_units(try read_units(arguments))
    (:wait, [timeout]) => :wait(try read_timeout(timeout))
    else => none
  }
}

fn read_rate(word: Str) -> ClientRateAsTyped? { ClientRateAsTyped.of(try Amount.read(word)) }

fn read_leak(word: Str) -> Leak? { Leak.of(try Percent.read(word)) }

fn read_check_seconds(word: Str) -> CheckSeconds? {
  CheckSeconds.of((try WholeSeconds.read(word)).units)
}

fn read_timeout(word: Str) -> Duration? {
  seconds = try WaitSeconds.of(try Seconds.read(word))
  Duration.from_ms(seconds.units)  // With three decimal places, the units are milliseconds.
}

fn read_units(labels: [Str]) -> List<Unit>? {
  var chosen = List<Unit>()
  for label in labels { chosen.push(try Unit.from_label(label)) }
  chosen
}

expect parse("GoTo -500 120.25") == :aim(-500, 120.25)
expect parse("airspeed 80") == :aim(none, 80)
expect parse("rate altitude 1") == :set_rate(:altitude, 1)
expect parse("rate airspeed 100000") == :set_rate(:airspeed, 100_000)
expect parse("Rate Airspeed MAX") == :set_rate(:airspeed, none)
expect parse("limit altitude 20000.5") == :set_limit(:altitude, 20_000.5)
expect parse("Limit Airspeed MAX") == :set_limit(:airspeed, none)
expect parse("wait 86400") == :wait(24h) and parse("check 86400") == :start_leak_check(86_400)
expect parse("wait 1.5") == :wait(1.5s) and parse("check 10.0") == :start_leak_check(10)
expect parse("leak pitot 60000") == :set_leaks(none, 60_000)
expect parse("leak static 0.001") == :set_leaks(0.001, none)
expect parse(each("check 86401", "vent now", "ground 0", "hold 1")) fails BadLine.bad_arguments(_)
expect parse("goto 500") fails BadLine.bad_arguments(:goto)
expect parse("altitude 1.0001") fails BadLine.bad_arguments(_)
expect parse(each("wait -1", "wait 86401", "check 1.5", "check 0")) fails BadLine.bad_arguments(_)

expect parse(each("leak pitot -1", "leak static 60000.001", "leak 1")) fails BadLine.bad_arguments(
  _
)

expect parse("") fails BadLine.unknown_command
