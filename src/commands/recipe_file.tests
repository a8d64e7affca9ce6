// --recipes FILE, which every command takes. The rules for what's in the file are tested more
// closely in ../recipe_file.tests and ../catalog.tests.

import server/scenarios { CommandResult, run_command, write_file }
import ../legacy { Legacy }
import ../main { run_with_file, team_file, with_tool }
import ../recipes { Bits, Recipe, Step }
import ../samples { SmallChain, recipe_of, steps_of }

const every_command: List<Text> = [
  "list",
  "limits",
  "explain tick_ms",
  "compare tick_ms 1",
  "convert tick_ms 1",
  "check 1s tick_ms",
]

// Files that are accepted.

test "list shows a file's recipes, and a mend in its place" with scenarios {
  file = """
    dose_ul; dosing pump; uL; 24; 1000/60; /3 (u32) *125 (u32)
    rtc_ms; watch crystal, mended; ms; 32; 32768; *125 (u64) /4096 (u32)
    """
  expected = """
    recipe    counts                           each is                old steps
    tick_ms   100 Hz system tick               10 ms                  *10 (u32)
    rtc_ms    watch crystal, mended            125/4096 ms            *125 (u64) /4096 (u32)
    pit_us    PC interval timer                500000/596591 us       *1000 (u32) /1193182 (u32) *1000 (u32)
    acpi_us   ACPI power timer                 200000/715909 us       *1000000 (u64) /3579545 (u32)
    video_us  90 kHz video clock               100/9 us               *100 (u64) /9 (u32)
    audio_ns  48 kHz audio frames              62500/3 ns             *1000 (u64) /48 (u64) *1000 (u64)
    cycle_ns  2.4 GHz cycle counter            5/12 ns                *1000000000 (u64) /2400000000 (u64)
    water_ml  water meter, 450 pulses a liter  20/9 mL                /450 (u32) *1000 (u32)
    fuel_ml   fuel pump, 100 pulses a gallon   473176473/12500000 mL  *231 (u32) /100 (u32) *16387064 (u64) /1000000 (u32)
    rain_ml   rain gauge, 4.73 mL a tip        473/100 mL             *473 (u16) /100 (u16)
    dose_ul   dosing pump                      125/3 uL               /3 (u32) *125 (u32)
    """
  with_tool(() => {
    expect run_with_file("{file}\n", "list") == CommandResult { stdout: "{expected}\n" }
  })
}

test "limits covers a file's recipes, and a mend in its place" with scenarios {
  expected = """
    recipe        good up to  for       then                   overflows at  after      division loses
    tick_ms      429,496,729  49d 17h   overflow                429,496,730  49d 17h    nothing
    rtc_ms     4,294,967,295  1d 12h    rollover                      never  -          nothing
    pit_us                 1  838ns     early division            4,294,968  3s 599ms   at most 999 us
    acpi_us       16,777,215  4s 686ms  rollover                      never  -          nothing
    video_us     386,547,056  1h 11m    overflow                386,547,057  1h 11m     nothing
    audio_ns               0  0s        early division  885,443,715,538,059  584y 197d  at most 833 ns
    cycle_ns  18,446,744,073  7s 686ms  overflow             18,446,744,074  7s 686ms   nothing
    water_ml               0  0s        early division        1,932,735,600  99d 10h    at most 997 mL
    fuel_ml                0  0s        early division           18,592,933  12d 21h    at most 17 mL
    rain_ml              138  23m       overflow                        139  23m        nothing
    bios_ms          429,496  6h 33m    overflow                    429,497  6h 33m     nothing
    dose_ul                0  0s        early division                never  -          at most 83 uL
    """
  file = "{team_file}\n".replace("\n", each("\n", "  \r\n"))
  with_tool(() => {
    expect run_with_file(file, "limits") == CommandResult { stdout: "{expected}\n" }
  })
}

test "explain takes a rate with a fraction exactly" with scenarios {
  expected = """
    bios_ms: BIOS tick. Each count is 5000/91 ms.
    Its 32-bit counter rolls over after 7y 174d.

    step  does          first overflows
    1     *10000 (u32)  at 429,497
    2     /182 (u32)    would at 78,168,405, if the steps before it were widened

    The limit is 429,497, after 6h 33m. The C code confirms both sides:
      count     old answer          exact  verdict
    429,496  23,598,681 ms  23,598,681 ms  right
    429,497          14 ms  23,598,736 ms  step 1 overflows

    Early division loses nothing.
    """
  with_tool(() => {
    expect run_with_file(team_file, "explain bios_ms") == CommandResult { stdout: "{expected}\n" }
  })
}

test "convert takes a file's recipe" with scenarios {
  file =
    "trim_ns; trimmed 19.2 MHz timer; ns; 56; 19200000; *1000000037000 (u64) /19200000000 (u64)"
  counts = "0\n1\n6\n19200000\n18446744073709551615\n"
  with_tool(() => {
    expect run_with_file(file, "convert trim_ns --round half-up", counts) == CommandResult {
      exit_code: 1,
      stdout: "0\n52\n313\n1000000037\noverflow: 960767956054118871992 needs 70 bits\n",
    }
  })
}

test "a mend changes what compare finds, but not what convert answers" with scenarios {
  mend = "rtc_ms; narrower and slower; ms; 24; 1; *250 (u64) /8192 (u32)"
  convert_counts = "convert rtc_ms 2048 4294968 18446744073709551615 --round half-up"
  with_tool(() => {
    expect run_command("compare rtc_ms 4294968").exit_code == 1
    expect run_with_file(mend, "compare rtc_ms 4294968").exit_code == 0
    expect run_with_file(mend, convert_counts) == run_command(convert_counts)
  })
}

test "a recipe after a form feed is part of the comment before it" with scenarios {
  file = "# page one\u{c}a; tick; ms; 32; 100; *10 (u8)\nb; tick; ms; 32; 100; *10 (u64)\n"
  with_tool(() => {
    expect run_with_file(file, "check 2y") == CommandResult {
      exit_code: 1,
      stdout: "b: fails after 1y 131d, when the counter rolls over\n",
    }
  })
}

test "a recipe gives the same answers from a file as from the tables" (
  chain: SmallChain,
  last: Step,
  counter_bits: Bits,
  rate: recipes.Rate,
) with scenarios {
  steps = steps_of(chain) + [last]
  recipe = Recipe { ..recipe_of(steps, counter_bits), rate }
  line = "sample; sample counter; ms; {counter_bits}; {rate.counts}/{rate.seconds}; "
    + recipes.chain_text(steps)
  with_tool(() => {
    for command in [
      "list",
      "limits",
      "explain sample",
      "compare sample 1",
      "convert sample 999",
      "check 1m",
      "convert sample --elapsed 1 0",
    ] {
      Legacy.recipes.answer_next([recipe])
      from_tables = run_command(command)
      Legacy.recipes.answer_next([])
      expect run_with_file(line, command) == from_tables and from_tables.exit_code <= 1
    }
  })
}

// Files that are refused.

test "a bad mend refuses the file, even if it isn't used" with scenarios {
  file = "# A slip in a mend\n\nrtc_ms; watch crystal; ms; 32; 32768; *1000 (u64) /32786 (u32)\n"
  command = each(every_command)
  with_tool(() => {
    expect run_with_file(file, command) == CommandResult {
      exit_code: 2,
      stderr: "rescale: line 3 of the recipe file: a mend has to keep the built-in recipe's ratio,"
        + " which is 125/4096 and not 500/16393\n",
    }
  })
}

test "a mend with another unit refuses the file" with scenarios {
  file = "# A slip in a mend's unit\ntick_ms; tick; us; 32; 100; *10 (u64)\n"
  with_tool(() => {
    expect run_with_file(file, "limits") == CommandResult {
      exit_code: 2,
      stderr: "rescale: line 2 of the recipe file: a mend has to keep the built-in recipe's unit,"
        + " which is ms and not us\n",
    }
  })
}

test "only the first bad line is reported" with scenarios {
  file = """
    a; tick; ms; 32; 100; *10 (u32)
    b; tick; ms; 32; 100; *10 (u64)

    a; tick; ms; 32; 100; *10 (u64)
    c; tick; ms; 32; 100; /0 (u32)
    """
  with_tool(() => {
    expect run_with_file(file, "list") == CommandResult {
      exit_code: 2,
      stderr: "rescale: line 4 of the recipe file: the name a is already used earlier in the file\n",
    }
  })
}

test "a file whose lines end in CR alone is refused" with scenarios {
  file = "{each("# mine", "a; t; ms; 32; 100; *10 (u32)")}\rtick_ms; t; ms; 32; 100; *10 (u8)\r"
  with_tool(() => {
    expect run_with_file(file, "check 1d tick_ms") == CommandResult {
      exit_code: 2,
      stderr: "rescale: line 1 of the recipe file: it has a CR inside it, and lines have to end in"
        + " LF or CR LF\n",
    }
  })
}

test "a control character is refused in a recipe, but not in a comment" with scenarios {
  file = "# \u{1b}[1mours\r\na;\ttick\t; ms; 32; 100; *10 (u32)\r\n"
    + "b; tick; m\u{1b}[8ms; 32; 100; *10 (u32)\r\n"
  with_tool(() => {
    expect run_with_file(file, "explain b") == CommandResult {
      exit_code: 2,
      stderr: "rescale: line 3 of the recipe file: it has the control character U+001B\n",
    }
  })
}

test "an unreadable file is refused by name" with scenarios {
  with_tool(() => {
    expect run_command("list --recipes gone.txt")
      == CommandResult { exit_code: 2, stderr: "rescale: \"gone.txt\": no such file or folder\n" }
  })
}

// More than one file.

// The plain case, where `check` once passed by reading only the second file. It's the only one that
// leaves the files to choose what's checked.
test "a second recipe file is refused" with scenarios {
  with_tool(() => {
    write_file("a.txt", "a; tick; ms; 32; 100; *10 (u8)\n")
    write_file("b.txt", "b; tick; ms; 32; 100; *10 (u64)\n")
    result = run_command("check 1d --recipes a.txt --recipes b.txt")
    expect result is CommandResult { exit_code: 2, stdout: "", .. }
    expect result.stderr.contains("--recipes")
  })
}

// One use of --recipes. With so few files, the same one is often named twice.
data Naming { file: FileName, is_joined: Bool, is_before_command: Bool }
type FileName = a | b | c
type Namings = List<Naming> where it.size <= 4

// Every command and every way to write the option, with the same file twice too. It also shows that
// one file is accepted, and is really read.
test "every file that's named is read, or the command is refused" (namings: Namings)
    with scenarios {
  var line: Text = each(every_command)
  for naming in namings {
    option = "--recipes{if naming.is_joined { "=" } else { " " }}{naming.file}.txt"
    line = if naming.is_before_command { "{option} {line}" } else { "{line} {option}" }
  }

  with_tool(() => {
    for file in FileName.all {
      write_file("{file}.txt", "{file}; tick; ms; 32; 100; *10 (u64)")
    }

    result = run_command(line)
    if namings.size > 1 {
      expect result is CommandResult { exit_code: 2, stdout: "", .. }
      expect result.stderr.contains("--recipes")
    } else {
      expect result.exit_code == 0
    }

    // A bad line shows whether a file is read.
    for naming in namings {
      write_file("{naming.file}.txt", "not a recipe")
      expect run_command(line) is CommandResult { exit_code: 2, stdout: "", .. }
    }
  })
}
