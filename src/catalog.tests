// These tests use the real C tables as the built-in recipes.

import ./legacy { Legacy }
import ./samples { over, times }

const rtc_mend = "rtc_ms; mended; ms; 48; 32000; *125 (u64) /4096 (u32)"

fn catalog_of(file: [u8]) -> Catalog { Catalog.read(Legacy.recipes(), file) }

fn line_for(name: Str) -> Text { "{name}; tick; ms; 32; 100; *10 (u32)" }

fn names(all: [Recipe]) -> List<Text> { all.map(recipe => recipe.name) }

test "a file with no recipes leaves the built-in ones" {
  expect catalog_of(each("", "\n \t\r\n", "# a; b\n  # indented")).all() == Legacy.recipes()
}

test "a file's recipes follow the built-in ones, in the file's order" {
  catalog = catalog_of("{line_for("z")}\r\n\r\n{line_for("TICK_MS")}\r\n{line_for("a")}")
  expect names(catalog.all()) == names(Legacy.recipes()) + ["z", "TICK_MS", "a"]
  expect catalog.find("a") == catalog.all().last()
  expect catalog.find("tick_ms") == Legacy.recipes()[0]
  expect catalog.find("b") is none
}

test "a byte order mark, and a comment in another encoding, are ignored" {
  file = concat(["\u{feff}{line_for("a")}\n# ", [0xb5], "s\n"])
  expect catalog_of(file).find("a") is not none
}

test "a CR is ignored at a line's ends, and refused inside it" {
  line: Text = each(line_for("a"), "# a comment")
  expect catalog_of("\r \r{line}\r \r\n").all() == catalog_of(line).all()
  expect catalog_of("\n{line.replace(" ", "\r")}") fails BadLine {
    number: 2,
    problem: :malformed(:control_character('\r')),
  }
}

test "a comment runs to the next LF, past whatever else an editor may end a line at" {
  file = "# ours{each("\u{c}", "\u{85}", "\u{2028}")}{line_for("a")}\n{line_for("b")}"
  expect names(catalog_of(file).own_recipes()) == ["b"]
}

test "a file in UTF-16 is refused for that, and not for its CRs" {
  file = concat([[0xff, 0xfe], "#\0\r\0\n\0"])
  expect catalog_of(file) fails BadLine { number: 1, problem: :malformed(:not_utf8) }
}

test "a mend takes the built-in recipe's place" {
  catalog = catalog_of("{line_for("a")}\n{rtc_mend}")
  expect names(catalog.all()) == names(Legacy.recipes()) + ["a"]
  expect catalog.all()[1].steps == [times(125), over(4096, :uint32)]
  expect catalog.find("rtc_ms") == catalog.all()[1]
}

test "a mend has to keep the unit" {
  expect catalog_of(rtc_mend.replace("; ms;", each("; us;", "; MS;"))) fails BadLine {
    number: 1,
    problem: :other_unit(_, _),
  }
}

test "a mend has to keep the ratio, however close it comes" {
  steps = each(
    "*11 (u64)",
    "*10 (u64) /3 (u64)",
    "*10 (u64) *18446744073709551615 (u64) /18446744073709551614 (u64)",
  )
  expect catalog_of("tick_ms; tick; ms; 32; 100; {steps}") fails BadLine {
    number: 1,
    problem: :other_ratio(_, _),
  }
}

test "a name can't be repeated, even by a mend" {
  line: Text = each(line_for("a"), rtc_mend)
  expect catalog_of("{line}\n{line}") fails BadLine { number: 2, problem: :repeated_name(_) }
}

test "the first bad line is given, of whatever kind, and every line is counted" {
  bad: List<List<u8>> = [
    concat(["b; tick"]),
    concat([line_for("a")]),
    concat([line_for("rtc_ms")]),
    [0xff],
  ]
  file = concat(["# ours\r\n\r\n{line_for("a")}\n", bad[each(0..4)], "\n", bad[each(0..4)]])
  expect catalog_of(file) fails BadLine { number: 4, .. }
}

type LineKind = recipe | comment | blank
type Lines = List<(LineKind, LineEnd)> where it.size <= 6

table LineEnd | bytes: Str {
  lf          | "\n"
  cr_lf       | "\r\n"
  cr          | "\r"
  cr_cr_lf    | "\r\r\n"
  lf_cr       | "\n\r"
}

test "however its lines end, every recipe is read or the file is refused" (lines: Lines) {
  var file = "", written = List<Text>()
  for at, (kind, end) in lines {
    match kind {
      :recipe => {
        written.push("r{at}")
        file.add(line_for("r{at}"))
      }
      :comment => file.add("# ours")
      :blank => file.add(" ")
    }

    file.add(end.bytes)
  }

  catalog = catalog_of(file) catch _ {
    expect lines.any(((_, end)) => end is :cr)
    return
  }

  expect names(catalog.own_recipes()) == written
}
