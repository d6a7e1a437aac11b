// Decodes the events in an ASDU, for operators to read.
import json { Json }
import time
import ./asdu { Asdu }

const point_size = 3
const max_point = 0xff_ffff
const time_size = 7

// The standard calls this the information object address.
pub type Point = Int where 0 <= it <= max_point

// `max_point` is recorded in saved/ with Point, so even making it `pub` would change a saved type.
pub const highest_point: Point = max_point

// The types that are decoded. Those with a `timed_id` have a second form, which ends with a time.
pub table Kind  | id: u8 | timed_id: u8? | size: Size {
  single_point  | 1      | 30            | 1  // M_SP_NA_1 and M_SP_TB_1
  double_point  | 3      | 31            | 1  // M_DP_NA_1 and M_DP_TB_1
  step_position | 5      | 32            | 2  // M_ST_NA_1 and M_ST_TB_1
  bitstring     | 7      | 33            | 5  // M_BO_NA_1 and M_BO_TB_1
  normalized    | 9      | 34            | 3  // M_ME_NA_1 and M_ME_TD_1
  scaled        | 11     | 35            | 3  // M_ME_NB_1 and M_ME_TE_1
  float         | 13     | 36            | 5  // M_ME_NC_1 and M_ME_TF_1
  counter       | 15     | 37            | 5  // M_IT_NA_1 and M_IT_TB_1
  initialized   | 70     | none          | 1  // M_EI_NA_1
  interrogation | 100    | none          | 1  // C_IC_NA_1
}

pub type Value = switch(Bool) | number(json.Number) | word(Text)
pub Value is Json { tag = :untagged }

pub type Flag =
  | overflow
  | blocked
  | substituted
  | not_topical
  | invalid
  | transient
  | carry
  | adjusted
  | parameters_changed
  | time_invalid
  | summer_time

// `time` is by the turbine's clock, and the protocol doesn't say which zone that's in.
pub data Event is Json { point: Int, value: Value, flags: List<Flag>, time: Text? = none }

// An event as it arrived. `element` is its bytes after the point.
pub data Object { point: Point, element: List<u8> }

pub fn kind(asdu: Asdu) -> Kind? { kind_of(asdu.type_id()) }

pub fn kind_of(type_id: u8) -> Kind? {
  Kind.all.first_where(kind => kind.id == type_id or kind.timed_id == type_id)
}

// Returns none if the type isn't known, or the ASDU isn't laid out as its header says.
pub fn objects(asdu: Asdu) -> List<Object>? {
  kind = try kind(asdu)
  is_timed = kind.timed_id == asdu.type_id()
  element_size = kind.size + (if is_timed { time_size } else { 0 })
  (try split_objects(asdu, element_size)).map(((point, element)) => Object {
    point,
    element: copy element,
  })
}

pub fn decode(asdu: Asdu) -> List<Event>? {
  (try objects(asdu)).map(object => object.decode(asdu.type_id()))
}

// `type_id` is that of the ASDU that the object came from.
pub fn Object.decode(self, type_id: u8) -> Event {
  kind = kind_of(type_id) else panic("only an ASDU of a known type has objects")
  (value, flags) = decode_value(kind, @element[..kind.size])
  if kind.timed_id != type_id { return Event { point: @point, value, flags } }

  (time, time_flags) = decode_time(@element[kind.size..])
  Event { point: @point, value, flags: flags + time_flags, time }
}

// Returns each object's point, and the rest of its bytes.
fn split_objects(asdu: Asdu, element_size: Size) -> List<(Int, [u8])>? {
  body = asdu.body()
  count = asdu.count()
  if not asdu.is_sequence() {
    object_size = point_size + element_size
    if body.size != count * object_size { return none }
    return body.chunks(object_size)
      .map(object => (unsigned(object[..point_size]), object[point_size..]))
  }

  if body.size != point_size + count * element_size { return none }
  first = unsigned(body[..point_size])
  if first + count - 1 > max_point { return none }
  List.filled_by(count, i => (first + i, body[point_size + i * element_size..][..element_size]))
}

// ## Values

const status_flags: List<(u8, Flag)> = [
  (0x10, :blocked),
  (0x20, :substituted),
  (0x40, :not_topical),
  (0x80, :invalid),
]

const measurement_flags: List<(u8, Flag)> = [(0x01, :overflow)] + status_flags
const counter_flags: List<(u8, Flag)> = [(0x20, :carry), (0x40, :adjusted), (0x80, :invalid)]

const double_point_states: [Str; 4] = ["intermediate", "off", "on", "indeterminate"]

fn decode_value(kind: Kind, bytes: [u8]) -> (Value, List<Flag>) {
  require bytes.size == kind.size

  // The last byte has the flags, and in the shortest types the value too.
  last = bytes[bytes.size - 1]
  number = bytes[..bytes.size - 1]
  quality = flags_in(last, measurement_flags)
  match kind {
    :single_point => (:switch((last & 1) == 1), flags_in(last, status_flags))
    :double_point => (:word(double_point_states[last & 3]), flags_in(last, status_flags))
    :step_position =>
      (whole(signed(number[0] & 0x7f, 7)), flags_in(number[0], [(0x80, :transient)]) + quality)
    :bitstring => (whole(unsigned(number)), quality)
    :normalized => (real(F64(signed(unsigned(number), 16)) / 32_768.0), quality)
    :scaled => (whole(signed(unsigned(number), 16)), quality)
    :float => (real(F32.from_bits(u32(unsigned(number))).shortest_f64()), quality)
    :counter => (whole(signed(unsigned(number), 32)), flags_in(last, counter_flags))
    :initialized => (whole(last & 0x7f), flags_in(last, [(0x80, :parameters_changed)]))
    :interrogation => (whole(last), [])
  }
}

fn whole(number: Int) -> Value { :number(json.Number.from_int(number)) }

// JSON has no number for NaN or an infinity.
fn real(number: F64) -> Value {
  :number(json.Number.of("{number}") else return :word("{number}"))
}

fn flags_in(byte: u8, meanings: [(u8, Flag)]) -> List<Flag> {
  meanings.filter(((bit, _)) => (byte & bit) != 0).map(((_, flag)) => flag)
}

// Reads a number whose lowest byte comes first.
fn unsigned(bytes: [u8]) -> Int {
  var number = 0
  for byte in reverse bytes { number = number * 256 + byte }
  number
}

// Reads a field of this many bits as two's complement.
fn signed(field: Int, bits: Int) -> Int {
  if field < 1 << (bits - 1) { field } else { field - (1 << bits) }
}

// ## Times

// Reads a CP56Time2a. There's no time if the bytes name one that doesn't exist.
fn decode_time(bytes: [u8]) -> (Text?, List<Flag>) {
  require bytes.size == time_size

  text = time_text(bytes) else return (none, [:time_invalid])
  (text, flags_in(bytes[2], [(0x80, :time_invalid)]) + flags_in(bytes[3], [(0x80, :summer_time)]))
}

fn time_text(bytes: [u8]) -> Text? {
  require bytes.size == time_size

  (ms, minute, hour) = (unsigned(bytes[..2]), bytes[2] & 0x3f, bytes[3] & 0x1f)
  (day, month, year) = (bytes[4] & 0x1f, bytes[5] & 0x0f, Int(bytes[6] & 0x7f))
  if ms >= 60_000 or minute >= 60 or hour >= 24 or year >= 100 { return none }

  date = try time.Date.of(2000 + year, month, day)
  seconds = "{(ms / 1000).zero_pad(2)}.{(ms % 1000).zero_pad(3)}"
  "{date}T{Int(hour).zero_pad(2)}:{Int(minute).zero_pad(2)}:{seconds}"
}
