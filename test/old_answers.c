/* Prints the old module's own answers, with no glue in between: `old_answers RECIPE COUNT...`. */
#include <inttypes.h>
#include <stdio.h>
#include <stdlib.h>
#include <string.h>

#include "convert.h"

int main(int argc, char **argv) {
  for (size_t i = 0; i < conv_recipe_count; i++) {
    const struct conv_recipe *recipe = &conv_recipes[i];
    if (strcmp(recipe->name, argv[1]) != 0) continue;
    for (int at = 2; at < argc; at++) {
      printf("%" PRIu64 "\n", conv_run(recipe->steps, recipe->step_count, strtoull(argv[at], NULL, 10)));
    }
    return 0;
  }
  return 1;
}
