// The JSON that devices send and receive. PROTOCOL.md describes it.
import json { Json }
import ./moving_hour { Minutes }
import ./planning { Reason, RestMinutes }
import ./readings { Measurement }
import ./units { Name, Wbgt, Workers }

// The message can quote the request, so it's cut short to keep the reply within one packet.
pub fn malformed(e: json.Error) -> Refusal {
  Refusal { error: :malformed, detail: "{e}".first_bytes(200) }
}

data Stamp is Json { sent_at: Moment }

// Every request says when it was sent, so that a recording of it is soon useless.
pub fn parse_sent_at(body: Str) -> Moment fails Refusal {
  stamp = json.decode<Stamp>(body) catch e { fail malformed(e) }
  stamp.sent_at
}

data Degrees is Json { wbgt: F64? }

// Returns none if the sensor reports a fault, or sends anything but a number.
fn parse_degrees(body: Str) -> F64? {
  if json.try_decode<Degrees>(body) is some(degrees) { return degrees.wbgt }

  // JSON allows numbers that are too large for an F64.
  :number(digits) = (try json.parse_object(body)).member("wbgt") else return none
  if digits.to_float() is none and not digits.starts_with("-") { F64.infinity() } else { none }
}

// Extra decimal places are rounded up, so that rounding never makes a place seem cooler.
pub fn parse_measurement(body: Str) -> Measurement {
  degrees = parse_degrees(body) else return :fault
  if (degrees * 10.0).ceil().to_int() is some(tenths) { return :degrees(Wbgt.units(tenths)) }
  if degrees > 0.0 { :too_large } else { :fault }
}

data MaybeCheckIn is Json { check_in: Bool? }

// Tells a check-in from a report. Either may still be malformed.
pub fn is_check_in(body: Str) -> Bool { json.try_decode<MaybeCheckIn>(body)?.check_in is not none }

pub data CheckIn is Json { sent_at: Moment, check_in: Bool } where check_in, "must be true"

pub fn parse_check_in(body: Str) -> CheckIn fails Refusal {
  json.decode_strict<CheckIn>(body) catch e { fail malformed(e) }
}

pub type Skip = Int where it >= 0

// An officer's request for the recalls that stand.
pub data Inquiry is Json { sent_at: Moment, skip: Skip = 0 }

pub fn parse_inquiry(body: Str) -> Inquiry fails Refusal {
  json.decode_strict<Inquiry>(body) catch e { fail malformed(e) }
}

pub data Receipt { as_fault: Bool }

pub type ErrorCode =
  | malformed
  | wrong_clock
  | superseded
  | bad_activity
  | unknown_location
  | unknown_task
  | unavailable

pub data Refusal { error: ErrorCode, detail: Text }

// A place in a shelter, which is held for this many minutes of the break. It has a wait only if it
// begins after the work ends.
pub data Place { name: Name, wait_seconds: Int? = none, minutes: RestMinutes }

pub data Advice {
  work_minutes: Minutes,
  rest_minutes: RestMinutes,
  reason: Reason,
  shelter: Place?,
  wbgt: Wbgt,
  failed_sensors: List<Name>,
  exposure_percent: Int,
}

// It's saved just so that it can be sent again.
pub Advice is Json

// It means: stop, and report again. The values are from when the recall was made.
pub data Recall { wbgt: Wbgt, failed_sensors: List<Name> }

// `seconds` is the age of its recall.
pub data RecalledCrew { crew: Text, location: Name, workers: Workers, seconds: Int }

pub data RecallList { total: Size, crews: List<RecalledCrew> }

pub type Reply =
  | recorded(Receipt)
  | advice(Advice)
  | recall(Recall)
  | no_recall
  | recalls(RecallList)
  | refused(Refusal)

pub Reply is Json { tag = :member("status") }
