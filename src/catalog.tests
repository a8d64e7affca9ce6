// These tests use the real C tables as the built-in recipes.

import ./legacy { Legacy }
import ./samples { over, times }

const rtc_mend = "rtc_ms; mended; ms; 48; 32000; *125 (u64) /4096 (u32)"

pub fn catalog_of(file: [u8]) -> Catalog { Catalog.read(Legacy.recipes(), file) }

pub fn line_for(name: Str) -> Text { "{name}; tick; ms; 32; 100; *10 (u32)" }

pub fn names(all: [Recipe]) -> List<Text> { all.map(recipe => recipe.name) }

test "a file with no recipes leaves the built-in ones" {
  expect catalog_of(each("", "\n \t\r\n", "# a; b\n  # indented")).all() == Legacy.recipes()
}

test "a file's recipes follow the built-in ones, in the file's order" {
  catalog = catalog_of("{line_for("z")}\r\n\r\n{line_for("TICK_MS")}\r\n{line_for("a")}")
  expect names(catalog.all()) == names(Legacy.recipes()) + ["z", "TICK_MS", "a"]
  expect catalog.find("a") == catalog.all().last()
  expect catalog.find("tick_ms") == Legacy.recipes()[0]
  expect catalog.find("b") is none
}

test "a mend takes the built-in recipe's place" {
  catalog = catalog_of("{line_for("a")}\n{rtc_mend}")
  expect names(catalog.all()) == names(Legacy.recipes()) + ["a"]
  expect catalog.all()[1].steps == [times(125), over(4096, :uint32)]
  expect catalog.find("rtc_ms") == catalog.all()[1]
}

test "a mend has to keep the unit" {
  expect catalog_of(rtc_mend.replace("; ms;", each("; us;", "; MS;"))) fails BadLine {
    number: 1,
    problem: :other_unit(_, _),
  }
}

test "a mend has to keep the ratio, however close it comes" {
  steps = each(
    "*11 (u64)",
    "*10 (u64) /3 (u64)",
    "*10 (u64) *18446744073709551615 (u64) /18446744073709551614 (u64)",
  )
  expect catalog_of("tick_ms; tick; ms; 32; 100; {steps}") fails BadLine {
    number: 1,
    problem: :other_ratio(_, _),
  }
}

test "a name can't be repeated, even by a mend" {
  line: Text = each(line_for("a"), rtc_mend)
  expect catalog_of("{line}\n{line}") fails BadLine { number: 2, problem: :repeated_name(_) }
}

test "the first bad line is given, of whatever kind, and every line is counted" {
  bad: List<List<u8>> = [
    concat(["b; tick"]),
    concat([line_for("a")]),
    concat([line_for("rtc_ms")]),
    [0xff],
  ]
  file = concat(["# ours\r\n\r\n{line_for("a")}\n", bad[each(0..4)], "\n", bad[each(0..4)]])
  expect catalog_of(file) fails BadLine { number: 4, .. }
}
