// The C side of legacy.stet. It only translates types: the tables and the arithmetic are in legacy/.
// C changes a number that doesn't fit, such as 18.2, -10 or 4300*1000*1000, and at most warns. So any
// warning about the tables fails the build. They're checked by themselves, since the flags on the cc line
// also apply to the code that stet generates.
// files: legacy
// run in legacy: ${CC:-cc} -fsyntax-only -Wconversion -Werror convert.c
// cc: -Ilegacy legacy/convert.c
#include "convert.h"
#include "stet.h"

static const enum conv_width old_widths[] = {
    [Width_uint8] = CONV_U8, [Width_uint16] = CONV_U16, [Width_uint32] = CONV_U32, [Width_uint64] = CONV_U64};

// A C enum can hold any number. The old module keeps all 64 bits for one that has no name.
static Width from_old_width(enum conv_width width) {
  switch (width) {
    case CONV_U8: return Width_uint8;
    case CONV_U16: return Width_uint16;
    case CONV_U32: return Width_uint32;
    case CONV_U64: break;
  }
  return Width_uint64;
}

static Step from_old_step(struct conv_step step) {
  return (Step){
      .operation = step.op == CONV_MUL ? Operation_multiply : Operation_divide,
      .operand = step.operand,
      .width = from_old_width(step.width),
  };
}

static struct conv_step to_old_step(Step step) {
  return (struct conv_step){
      .op = step.operation == Operation_multiply ? CONV_MUL : CONV_DIV,
      .operand = step.operand,
      .width = old_widths[step.width],
  };
}

static Recipe from_old_recipe(const struct conv_recipe *old) {
  Recipe recipe = {
      .name = stet_string(old->name),
      .source = stet_string(old->source),
      .unit = stet_string(old->unit),
      .counter_bits = old->counter_bits,
      .rate = {.counts = old->rate_counts, .seconds = old->rate_seconds},
  };
  for (size_t i = 0; i < old->step_count; i++) stet_push(&recipe.steps, from_old_step(old->steps[i]));
  return recipe;
}

static RecipeList legacy_recipes(void) {
  RecipeList recipes = {0};
  for (size_t i = 0; i < conv_recipe_count; i++) stet_push(&recipes, from_old_recipe(&conv_recipes[i]));
  return recipes;
}

static uint64_t legacy_run(StepList steps, uint64_t count) {
  struct conv_step *old = stet_allocate(steps.size * sizeof *old);
  for (size_t i = 0; i < steps.size; i++) old[i] = to_old_step(steps.data[i]);
  return conv_run(old, steps.size, count);
}
