import cli
import io
import ./analysis { analyze, step_overflow }
import ./catalog { Catalog }
import ./comparison
import ./confirm { Unconfirmed }
import ./elapsed { Amounts }
import ./legacy { Legacy }
import ./ratios { Ratio, divisors, multipliers }
import ./recipes { BeyondCounter, Bits, Recipe, largest }
import ./report
import ./running_time
import ./scaling { Rounding, scale }
import ./service_life

// Converts raw counts exactly, and finds where the old conversions go wrong.
data Options {
  recipe_file: cli.File?,  // add the recipes and mends in this file
  command: Command,
}

type Command =
  // list the recipes
  | list
  // say how long each counter can run before trouble
  | limits
  // show where each step of a recipe goes wrong
  | explain(recipe: Text)
  // compare the old answers with the exact ones
  | compare(recipe: Text, counts: SomeCounts)
  // convert counts, or those on standard input
  | convert(recipe: Text, counts: List<u64>, Conversion)
  // say whether recipes last for a time, such as "49d 17h"
  | check(time: Text, recipes: List<Text>)

type SomeCounts = List<u64> where it.size > 0

data Conversion {
  round: Rounding = :down,  // how to round a result
  bits: Bits = 64,          // how many bits a result has to fit in
  elapsed: Bool,            // convert what readings have gained since the first
}

Options is cli.Cli { recipe_file as "--recipes FILE", command as "COMMAND" }
Conversion is cli.Cli { round as "--round", bits as "--bits N" }

type Refusal =
  | unknown_recipe(Text)
  | not_a_count(input_line: Int)
  | bad_time(Text)
  | nothing_to_check

Refusal is Shown {
  fn text(self) -> LogLine {
    match self {
      :unknown_recipe(name) => "there's no recipe named {name}, and `rescale list` shows them all"
      :not_a_count(number) => "line {number} isn't a count from 0 to {u64.max_value()}"
      :bad_time(text) => "{text} isn't a time like \"49d 17h 2m\": whole numbers of y, d, h, m, s, ms, us or ns, largest first"
      :nothing_to_check => "there are no recipes to check"
    }
  }
}

table Outcome | exit_code: u8 {
  fine        | 0
  trouble     | 1
}

fn find_recipe(known: Catalog, name: Str) -> Recipe {
  known.find(name) else fail Refusal.unknown_recipe(name)
}

// Passes on the counts that were given, or if there are none, one from each line of standard input.
fn each_count<E>(given: [u64], handle: fn(u64) fails E) {
  for count in given { handle(count) }
  if not given.is_empty() { return }

  var line_number = 0
  io.each_stdin_line(line => {
    line_number += 1
    handle(line.trim().to_u64() else fail Refusal.not_a_count(line_number))
  })
}

// `original` is the recipe before any mend.
fn convert(recipe: Recipe, original: Recipe, counts: [u64], conversion: Conversion) -> Outcome {
  // The harm: a rollover that's taken at other bits than the device's, which loses or adds counts,
  // or at other bits than the original's, which lets a mend change an answer.
  claim before Amounts.next(amounts, _) {
    match amounts {
      :as_given => not conversion.elapsed
      :since_first(tally) =>
        conversion.elapsed and tally.counter_bits == recipe.counter_bits == original.counter_bits
    }
  }

  claim before scale(count, _, _, _) { last Amounts.next returned amount and amount == count }
  claim before scale(_, ratio, rounding, bits) {
    ratio.numerator.value() * divisors(recipe.steps)
        == multipliers(recipe.steps) * ratio.denominator.value()
      and rounding == conversion.round
      and bits == conversion.bits
  }

  claim before report.answer_line(answer) { last scale returned scaled and scaled == answer }
  claim if succeeds {
    (result is :fine) == every scale(_, _, _, _) returned answer { answer is :fits(_) }
  }

  ratio = Ratio.of_steps(recipe.steps)
  var amounts: Amounts = if conversion.elapsed {
    elapsed.start(recipe, original)
  } else {
    :as_given
  }

  var outcome = Outcome.fine
  io.with_stdout(add => each_count(counts, count => {
    answer = scale(amounts.next(count), ratio, conversion.round, conversion.bits)
    if answer is :overflow(_) { outcome = :trouble }
    add(report.answer_line(answer))
  }))

  outcome
}

fn compare(recipe: Recipe, counts: [u64]) -> Outcome {
  claim if succeeds {
    (result is :fine)
      == every comparison.compare(_, _) returned compared { compared.verdict is :right }
  }

  if counts.first_where(count => count > largest(recipe.counter_bits)) is some(count) {
    fail BeyondCounter { count, bits: recipe.counter_bits }
  }

  comparisons = counts.map(count => comparison.compare(recipe.steps, count))
  io.write_stdout(report.comparison_table(recipe, comparisons))
  if comparisons.all(compared => compared.verdict is :right) { :fine } else { :trouble }
}

fn explain(recipe: Recipe) {
  found = analyze(recipe)
  overflows = List.filled_by(recipe.steps.size, at => step_overflow(recipe, at))
  counts: List<u64> = match found.limit() {
    some(limit) => [limit.count - 1, limit.count]
    none => [largest(recipe.counter_bits)]
  }

  evidence = counts.map(count => comparison.compare(recipe.steps, count))
  io.write_stdout(report.explanation(recipe, found, overflows, evidence))
}

fn check(chosen: [Recipe], time: Str) -> Outcome {
  claim if succeeds {
    (result is :fine)
      == every service_life.check(_, _) returned verdict { verdict is :right | :loses(_) }
  }

  life = running_time.parse(time) else fail Refusal.bad_time(time)
  if chosen.is_empty() { fail Refusal.nothing_to_check }

  verdicts = chosen.map(recipe => service_life.check(recipe, life))
  io.write_stdout(report.service_lines(chosen, verdicts))
  if verdicts.all(verdict => verdict.lasts()) { :fine } else { :trouble }
}

fn recipes_to_check(known: Catalog, names: [Text], has_file: Bool) -> List<Recipe> {
  if not names.is_empty() { return names.map(name => find_recipe(known, name)) }
  if has_file { known.own_recipes() } else { known.all() }
}

fn run(options: Options) -> Outcome {
  claim before convert(recipe, original, _, _) {
    last Catalog.read returned known and original == known.unmended(recipe)
  }

  contents: List<u8> = if options.recipe_file is some(file) { io.read(file.path()) } else { [] }
  known = Catalog.read(Legacy.recipes(), contents)
  match options.command {
    :list => io.write_stdout(report.recipe_table(known.all()))
    :limits => {
      analyses = known.all().map(recipe => (recipe, analyze(recipe)))
      io.write_stdout(report.limits_table(analyses))
    }
    :explain(name) => explain(find_recipe(known, name))
    :compare(name, counts) => return compare(find_recipe(known, name), counts)
    :convert(name, counts, conversion) => {
      recipe = find_recipe(known, name)
      return convert(recipe, known.unmended(recipe), counts, conversion)
    }
    :check(time, names) =>
      return check(recipes_to_check(known, names, options.recipe_file is not none), time)
  }

  :fine
}

// cli keeps only the last file. Its `reject_repeats` would refuse a second --round or --bits too.
fn read_options() -> Options {
  options = cli.read<Options>("rescale")
  if Env.args().count(arg => arg == "--recipes" or arg.starts_with("--recipes=")) > 1 {
    fail cli.invalid("rescale", "--recipes can be given only once")
  }

  options
}

fn main() -> u8 {
  options = read_options() catch e { return cli.report(e) }
  outcome = run(options) catch e {
    return io.report(if e is Unconfirmed(_) { 3 } else { 2 }, "rescale: {e}")
  }

  outcome.exit_code
}
