// The syntax of a recipe file. Each line is blank, a comment, or a recipe such as
// "bios_ms; BIOS tick; ms; 32; 18.2; *55 (u32)".

import ./recipes { Bits, Operation, Positive, Rate, Recipe, Step, Width }

// These limits are part of the format, which README.md gives under "The recipe file".
const max_steps = 32
const max_decimal_digits = 19

// Fields and steps are numbered from 1.
pub type Problem =
  | not_utf8
  | control_character(Char)
  | field_count(Int)
  | empty_field(Int)
  | bad_name
  | bad_bits
  | bad_rate
  | bad_step(Int)
  | too_many_steps

pub Problem is Shown {
  fn text(self) -> LogLine {
    most = u64.max_value()
    match self {
      :not_utf8 => "it isn't UTF-8 text"
      :control_character('\r') => "it has a CR inside it, and lines have to end in LF or CR LF"
      :control_character(c) => "it has the control character U+{Int(c).hex(4).upper_ascii()}"
      :field_count(count) => "expected 6 fields (name; what's counted; unit; counter bits; rate; steps), but found {count}"
      :empty_field(number) => "field {number} is empty"
      :bad_name => "a name can have only ASCII letters, digits and underscores"
      :bad_bits => "the counter bits have to be from 1 to 64"
      :bad_rate => "the rate has to be above zero: a whole number or a fraction, with no part above {most}, or a decimal of at most {max_decimal_digits} digits"
      :bad_step(number) => "step {number} has to be * or /, an operand from 1 to {most}, a space, and (u8), (u16), (u32) or (u64)"
      :too_many_steps => "there are more than {max_steps} steps"
    }
  }
}

pub data Malformed { number: Int, problem: Problem }

// Passes on each recipe with its line's number, as far as the first malformed line. Lines are split
// as bytes, so that a comment needn't be UTF-8.
pub fn each_recipe<E>(file: [u8], handle: fn(Int, take Recipe) fails E) {
  var number = 0
  contents = file.strip_prefix("\u{feff}") else file
  for untrimmed in contents.split('\n') {
    number += 1
    line = untrimmed.trim()
    if line.is_empty() { continue }
    if line.starts_with("#") {
      check_controls_in_comment(line) catch problem { fail Malformed { number, problem } }
    } else {
      recipe = parse_recipe(line) catch problem { fail Malformed { number, problem } }
      handle(number, recipe)
    }
  }
}

// An editor may show what follows a CR as another line, which could be a recipe.
fn check_controls_in_comment(comment: [u8]) {
  if comment.has('\r') { fail Problem.control_character('\r') }
}

fn check_controls_in_recipe(text: Str) {
  for c in text.chars {
    if is_control(c) and c != '\t' { fail Problem.control_character(c) }
  }
}

fn is_control(c: Char) -> Bool { c is '\u{0}'..='\u{1f}' | '\u{7f}'..='\u{9f}' }

fn parse_recipe(line: [u8]) -> Recipe {
  text = line.utf8() else fail Problem.not_utf8
  check_controls_in_recipe(text)
  fields = text.split(';').map(field => field.trim())
  [name, source, unit, bits, rate, steps] = fields else fail Problem.field_count(fields.size)
  if fields.find_where(field => field.is_empty()) is some(at) { fail Problem.empty_field(at + 1) }
  if not name.bytes.all(c => c.is_letter() or c.is_digit() or c == '_') { fail Problem.bad_name }

  Recipe {
    name,
    source,
    unit,
    counter_bits: parse_bits(bits) else fail Problem.bad_bits,
    rate: parse_rate(rate) else fail Problem.bad_rate,
    steps: parse_steps(steps),
  }
}

// Whether the text is just digits, and they spell this number.
spec fn spells(text: [u8], number: Int) -> Bool {
  (every c in text { '0' <= c <= '9' }) and value_of_digits(text, 10) == number
}

fn parse_bits(text: Str) -> Bits? {
  claim if result is some(bits) { spells(text, bits) }

  Bits.of(try text.parse_digits(10))
}

fn parse_positive(text: Str) -> Positive? {
  claim if result is some(number) { spells(text, number) }

  Positive.of(try text.to_u64())
}

fn parse_rate(text: Str) -> Rate? {
  claim if result is some(rate) {
    if text.cut('/') is (counts, some(seconds)) {
      spells(counts, rate.counts) and spells(seconds, rate.seconds)
    } else if text.cut('.') is (whole, some(places)) {
      rate.seconds == 10.power(places.size)
        and rate.counts == value_of_digits(whole, 10) * rate.seconds + value_of_digits(places, 10)
    } else {
      spells(text, rate.counts) and rate.seconds == 1
    }
  }

  if text.cut('/') is (counts, some(seconds)) {
    return Rate { counts: try parse_positive(counts), seconds: try parse_positive(seconds) }
  }

  if text.cut('.') is (whole, some(places)) { return parse_decimal_rate(whole, places) }
  Rate { counts: try parse_positive(text), seconds: 1 }
}

// 18.2 is 182 counts in 10 seconds. Any 19 digits fit in a u64, so nothing is rounded.
fn parse_decimal_rate(whole: Str, places: Str) -> Rate? {
  if whole.size + places.size > max_decimal_digits { return none }
  units = try whole.to_u64()
  fraction = try places.to_u64()
  seconds = u64(10.pow(places.size))
  Rate { counts: try Positive.of(units * seconds + fraction), seconds }
}

// Each step is two words, as in "*10 (u32)".
fn parse_steps(text: Str) -> List<Step> {
  words = text.words().list()
  var steps = List<Step>()
  for pair in words.chunks(2) {
    if steps.size == max_steps { fail Problem.too_many_steps }
    [action, width] = pair else fail Problem.bad_step(steps.size + 1)
    steps.push(parse_step(action, width) else fail Problem.bad_step(steps.size + 1))
  }

  steps
}

fn parse_step(action: Str, width_word: Str) -> Step? {
  claim if result is some(step) { action.size > 0 and spells(action.bytes[1..], step.operand) }

  operation: Operation = match action.first_bytes(1) {
    "*" => :multiply
    "/" => :divide
    else => return none
  }

  Step {
    operation,
    operand: try parse_positive(action[1..]),
    width: try Width.all.first_where(width => width_word == "(u{width.bits})"),
  }
}
