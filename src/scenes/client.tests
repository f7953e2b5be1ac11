// What a client does in a scene, and the answers that several subjects expect. A connection is
// opened the first time that its name is used.
import net
import server/scenarios { checkpoint, write_bytes_until }

pub const on_the_ground =
  "altitude=0.0ft airspeed=0.0kt static=101325.000Pa pitot=101325.000Pa difference=0.000Pa"

pub const at_300_ft =
  "altitude=300.0ft airspeed=0.0kt static=100242.480Pa pitot=100242.480Pa difference=0.000Pa"

pub const no_trend = "ok altitude=0.0ft/min airspeed=0.0kt/min static=0.000Pa/min pitot=0.000Pa/min difference=0.000Pa/min"

pub const no_limits = "ok altitude=max airspeed=max"

// Sends a line on the named connection, which stays open, and returns the line that answers it.
pub fn ask(connection: Str, line: Str) -> Text {
  answer = write_bytes_until(connection, "{line}\n", 1h, so_far => so_far.bytes().ends_with("\n"))
  answer.bytes().utf8_lossy().trim_end()
}

// Sends each line in turn, and expects it to be accepted.
pub fn send_all(connection: Str, lines: [Str]) {
  for line in lines { expect ask(connection, line).starts_with("ok") }
}

// Sets a target, and waits until the readings are stable there.
pub fn fly_to(connection: Str, altitude_and_airspeed: Str) {
  expect ask(connection, "goto {altitude_and_airspeed}") == "ok"
  expect ask(connection, "wait 600").starts_with("ok state=stable")
}

// Sends the input all at once, and returns the next `count` lines that arrive.
pub fn exchange(connection: Str, input: Str, count: Int) -> List<Text> {
  answers = write_bytes_until(connection, input, 1h, so_far => {
    so_far.bytes().count(byte => byte == '\n') >= count
  })

  lines_of(answers.bytes())
}

// Sends the input, and returns all that arrives before the server closes the connection.
pub fn last_answers(connection: Str, input: Str) -> List<Text> {
  rest = write_bytes_until(connection, input, 1s, so_far => so_far.is_closed())
  expect rest.is_closed()
  lines_of(rest.bytes())
}

// Sends the input on a new connection and closes its sending side, as `nc -N` does. Calls
// `meanwhile`, and then returns all that arrives before the server closes the connection.
pub fn run_script(input: Str, meanwhile: fn() = do_nothing) -> List<Text> {
  :ok(socket) = Net.connect("127.0.0.1", scenarios.port) else panic("can't connect")
  socket.add(input)
  Net.shutdown(socket)
  meanwhile()
  var answers = List<u8>()
  while socket.next() is some(chunk) { answers.extend(chunk) }
  lines_of(answers)
}

pub fn do_nothing() {}

fn lines_of(bytes: [u8]) -> List<Text> { bytes.utf8_lossy().lines().map(line => "{line}") }

// Sends any input, and expects that error within a second, and then the end of the connection.
pub fn expect_closing_error(connection: Str, code: Str, input: Str = "") {
  answers = last_answers(connection, input)
  expect answers.size == 1 and answers[0].starts_with("error {code} ")
}

// Expects the wait that's under way to end with these readings, within half a second of that time.
pub fn expect_stable(connection: Str, readings: Str, since_ms: Int, seconds: F64) {
  expect exchange(connection, "", 1) == ["ok state=stable {readings}"]
  expect (F64(checkpoint().at - since_ms) / 1000.0 - seconds).abs() <= 0.5
}

// Returns the value of one `name=value` in a reply.
pub fn field(answer: Str, name: Str) -> Text {
  answer.words().filter_map(word => word.strip_prefix("{name}=")).first()
    else panic("no {name} in {answer}")
}

pub fn number(answer: Str, name: Str) -> F64 {
  field(answer, name).trim_chars(ascii_set_where(c => c.is_letter() or c == '/')).to_float()
    else panic("no number for {name} in {answer}")
}
