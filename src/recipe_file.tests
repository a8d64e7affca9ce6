import ./catalog { BadLine, catalog_of, line_for, names }
import ./samples { over, times }

const most = u64.max_value()

fn with_field(at: Size, field: Str) -> Text {
  var fields: List<Text> = ["a", "tick", "ms", "32", "100", "*10 (u32)"]
  fields[at] = field
  fields.join(";")
}

fn rate_of(field: Str) -> Rate { parse_recipe(with_field(4, field)).rate }

fn steps_in(field: Str) -> List<Step> { parse_recipe(with_field(5, field)).steps }

test "each field is read, without the spaces around it" {
  expect parse_recipe("  Dose_2 ;pump #2, small;\tµL ; 24 ; 1000/60 ; /3 (u8)   *125 (u16)  ")
    == Recipe {
      name: "Dose_2",
      source: "pump #2, small",
      unit: "µL",
      counter_bits: 24,
      rate: Rate { counts: 1000, seconds: 60 },
      steps: [over(3, :uint8), times(125, :uint16)],
    }
}

test "a line has six fields, and none is empty" {
  expect parse_recipe("a; tick; ms; 32; 100") fails Problem.field_count(5)
  expect parse_recipe("a; tick; ms; 32; 100; *10 (u32);") fails Problem.field_count(7)
  expect parse_recipe("; tick; ms; 32; 100; *10 (u32)") fails Problem.empty_field(1)
  expect parse_recipe(with_field(each(0..6), each("", "  "))) fails Problem.empty_field(_)
}

expect parse_recipe(concat(["a; tick; ", [0xb5], "s; 32; 100; *10 (u32)"])) fails Problem.not_utf8

test "a name is ASCII letters, digits and underscores" {
  expect parse_recipe(with_field(0, each("a b", "a-b", "é", "a.b"))) fails Problem.bad_name
}

test "bits are 1 to 64" {
  expect parse_recipe(with_field(3, "1")).counter_bits == 1
  expect parse_recipe(with_field(3, "64")).counter_bits == 64
  bits = each("0", "65", "+8", "-8", "31.5", "4294967328", "18446744073709551648")
  expect parse_recipe(with_field(3, bits)) fails Problem.bad_bits
}

test "a rate is taken exactly" {
  expect rate_of("18.2") == Rate { counts: 182, seconds: 10 }
  expect rate_of("0.05") == Rate { counts: 5, seconds: 100 }
  expect rate_of("2.0") == Rate { counts: 20, seconds: 10 }
  expect rate_of("0.000000000000000001") == Rate { counts: 1, seconds: 1_000_000_000_000_000_000 }
  expect rate_of("999999999999999999.9") == Rate { counts: 9_999_999_999_999_999_999, seconds: 10 }
  expect rate_of("18446744073709551615") == Rate { counts: most, seconds: 1 }
  expect rate_of("1/18446744073709551615") == Rate { counts: 1, seconds: most }
}

test "a rate that's zero, too long or misspelled is refused" {
  field = each(
    "0",
    "0.0",
    "0/5",
    "5/0",
    "18446744073709551616",
    "18446744073709551616/2",
    "2/18446744073709551616",
    "100.00000000000000001",
    "0.0000000000000000001",
    ".5",
    "5.",
    "1.2.3",
    "1/2/3",
    "1.5/2",
    "1/",
    "/2",
    "-1",
    "+1",
    "1.-5",
    "1e3",
    "1,000",
  )
  expect rate_of(field) fails Problem.bad_rate
}

test "there are at most 32 steps" {
  expect steps_in("/18446744073709551615 (u64) ".repeat(32)) == List.filled(32, over(most))
  expect steps_in("*1 (u8) ".repeat(33)) fails Problem.too_many_steps
}

test "a step that list wouldn't print is refused, by its number" {
  step = each(
    "/0 (u32)",
    "*0 (u32)",
    "*18446744073709551616 (u64)",
    "*4.73 (u32)",
    "*1,000 (u32)",
    "*-1 (u32)",
    "*+1 (u32)",
    "+1 (u32)",
    "10 (u32)",
    "×10 (u32)",
    "* 10 (u32)",
    "* (u32)",
    "*10",
    "*10(u32)",
    "*10 u32",
    "*10 (u24)",
    "*10 (U32)",
    "(u32)",
    "# a comment",
  )
  expect steps_in("*1 (u8) {step}") fails Problem.bad_step(2)
}

type SomeSteps = List<Step> where 1 <= it.size <= 32

test "any recipe is read back as it was written" (bits: Bits, rate: Rate, steps: SomeSteps) {
  line = "a; tick; ms; {bits}; {rate.counts}/{rate.seconds}; {recipes.chain_text(steps)}"
  expect parse_recipe(line)
    == Recipe { name: "a", source: "tick", unit: "ms", counter_bits: bits, rate, steps }
}

test "any field is read or refused, with no panic" (at: u8, field: Text) {
  _ = parse_recipe(with_field(at % 6, field)) catch _ {}
}

// Unicode's control characters are all below U+00A0.
test "no control character but tab is accepted, anywhere inside a line" {
  line = "a; tick; ms; 32; 100; *10 (u32) /3 (u8)"
  for code in u32(0)..=0xff {
    inserted = "{Char.of(code) else panic("not a character")}"
    if inserted.has_controls() and inserted != "\t" {
      for at in 1..line.size {
        expect parse_recipe(line[..at] + inserted + line[at..]) fails _
      }
    } else if inserted != ";" {
      expect parse_recipe(with_field(2, "m{inserted}s")).unit == "m{inserted}s"
    }
  }
}

// The tests below are of whole files, which they read through a catalog.

test "a byte order mark, and a comment in another encoding, are ignored" {
  file = concat(["\u{feff}{line_for("a")}\n# ", [0xb5], "s\n"])
  expect catalog_of(file).find("a") is not none
}

test "a CR is ignored at a line's ends, and refused inside it" {
  line: Text = each(line_for("a"), "# a comment")
  expect catalog_of("\r \r{line}\r \r\n").all() == catalog_of(line).all()
  expect catalog_of("\n{line.replace(" ", "\r")}") fails BadLine {
    number: 2,
    problem: :malformed(:control_character('\r')),
  }
}

test "a comment runs to the next LF, past whatever else an editor may end a line at" {
  file = "# ours{each("\u{c}", "\u{85}", "\u{2028}")}{line_for("a")}\n{line_for("b")}"
  expect names(catalog_of(file).own_recipes()) == ["b"]
}

test "a file in UTF-16 is refused for that, and not for its CRs" {
  file = concat([[0xff, 0xfe], "#\0\r\0\n\0"])
  expect catalog_of(file) fails BadLine { number: 1, problem: :malformed(:not_utf8) }
}

type LineKind = recipe | comment | blank
type Lines = List<(LineKind, LineEnd)> where it.size <= 6

table LineEnd | bytes: Str {
  lf          | "\n"
  cr_lf       | "\r\n"
  cr          | "\r"
  cr_cr_lf    | "\r\r\n"
  lf_cr       | "\n\r"
}

test "however its lines end, every recipe is read or the file is refused" (lines: Lines) {
  var file = "", written = List<Text>()
  for at, (kind, end) in lines {
    match kind {
      :recipe => {
        written.push("r{at}")
        file.add(line_for("r{at}"))
      }
      :comment => file.add("# ours")
      :blank => file.add(" ")
    }

    file.add(end.bytes)
  }

  catalog = catalog_of(file) catch _ {
    expect lines.any(((_, end)) => end is :cr)
    return
  }

  expect names(catalog.own_recipes()) == written
}
