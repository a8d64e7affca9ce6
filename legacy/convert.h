/* The old conversion module: raw counts to time or volume, in fixed-width unsigned integers. */
#ifndef CONVERT_H
#define CONVERT_H

#include <stddef.h>
#include <stdint.h>

enum conv_op { CONV_MUL, CONV_DIV };

/* The type of the variable that a step stores its result in. */
enum conv_width { CONV_U8, CONV_U16, CONV_U32, CONV_U64 };

struct conv_step {
  enum conv_op op;
  uint64_t operand; /* never 0 */
  enum conv_width width;
};

struct conv_recipe {
  const char *name;
  const char *source;    /* what is counted */
  const char *unit;      /* of the result */
  unsigned counter_bits; /* 1 to 64 */
  uint64_t rate_counts;  /* at its fastest, the counter gains this many counts... */
  uint64_t rate_seconds; /* ...in this many seconds */
  const struct conv_step *steps;
  size_t step_count;
};

extern const struct conv_recipe conv_recipes[];
extern const size_t conv_recipe_count;

/* Applies the steps in order. A result that's too wide for its variable wraps, with no warning. */
uint64_t conv_run(const struct conv_step *steps, size_t step_count, uint64_t count);

#endif
