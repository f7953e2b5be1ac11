// Why a well-formed command wasn't carried out. A refused command changes nothing in the test set.

pub table Refusal  | explanation: Str {
  off_table        | "the table doesn't reach that altitude or airspeed"
  static_limit     | "the instrument can't take that static pressure"
  difference_limit | "the instrument can't take that difference between the hoses"
  pump_range       | "the pump can't make that pressure"
  not_near_ground  | "both hoses must be near ground pressure first"
  leak_too_large   | "the pump couldn't hold the present pressure against that leak"
  not_stable       | "a leak check needs stable readings, with the vent shut"
  checking         | "a leak check is running"
  no_check         | "no leak check has been run"
  check_abandoned  | "the pump took over, since the leak would have harmed the instrument"
  check_canceled   | "the leak check was stopped before its time"
  check_refused    | "this connection's latest leak check was refused"
  timeout          | "the readings aren't stable yet"
  interrupted      | "another client stopped the test set or changed its target"
}
