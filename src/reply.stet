// The text of the replies. Each is one line, which begins with `ok` or with `error` and a code.
import ./pressure { Hoses }

pub fn reading(hoses: Hoses) -> Text {
  "ok static={hoses.static}Pa pitot={hoses.pitot}Pa difference={hoses.difference()}Pa"
}
