#include "convert.h"

#define MUL(operand, width) {CONV_MUL, operand, CONV_##width}
#define DIV(operand, width) {CONV_DIV, operand, CONV_##width}
#define STEPS(steps) steps, sizeof steps / sizeof steps[0]

static const struct conv_step tick_ms[] = {MUL(10, U32)};
static const struct conv_step rtc_ms[] = {MUL(1000, U32), DIV(32768, U32)};
/* Goes by way of milliseconds, "so that it can't overflow". */
static const struct conv_step pit_us[] = {MUL(1000, U32), DIV(1193182, U32), MUL(1000, U32)};
static const struct conv_step acpi_us[] = {MUL(1000000, U64), DIV(3579545, U32)};
static const struct conv_step video_us[] = {MUL(100, U64), DIV(9, U32)};
static const struct conv_step audio_ns[] = {MUL(1000, U64), DIV(48, U64), MUL(1000, U64)};
static const struct conv_step cycle_ns[] = {MUL(1000000000, U64), DIV(2400000000, U64)};
static const struct conv_step water_ml[] = {DIV(450, U32), MUL(1000, U32)};
/* A US gallon is 231 cubic inches, and a cubic inch is 16.387064 mL. */
static const struct conv_step fuel_ml[] = {
    MUL(231, U32), DIV(100, U32), MUL(16387064, U64), DIV(1000000, U32)};
static const struct conv_step rain_ml[] = {MUL(473, U16), DIV(100, U16)};

const struct conv_recipe conv_recipes[] = {
    {"tick_ms", "100 Hz system tick", "ms", 32, 100, 1, STEPS(tick_ms)},
    {"rtc_ms", "32,768 Hz watch crystal", "ms", 32, 32768, 1, STEPS(rtc_ms)},
    {"pit_us", "PC interval timer", "us", 32, 1193182, 1, STEPS(pit_us)},
    {"acpi_us", "ACPI power timer", "us", 24, 3579545, 1, STEPS(acpi_us)},
    {"video_us", "90 kHz video clock", "us", 33, 90000, 1, STEPS(video_us)},
    {"audio_ns", "48 kHz audio frames", "ns", 64, 48000, 1, STEPS(audio_ns)},
    {"cycle_ns", "2.4 GHz cycle counter", "ns", 64, 2400000000, 1, STEPS(cycle_ns)},
    {"water_ml", "water meter, 450 pulses a liter", "mL", 32, 225, 1, STEPS(water_ml)},
    {"fuel_ml", "fuel pump, 100 pulses a gallon", "mL", 32, 1000, 60, STEPS(fuel_ml)},
    {"rain_ml", "rain gauge, 4.73 mL a tip", "mL", 16, 1, 10, STEPS(rain_ml)},
};

const size_t conv_recipe_count = sizeof conv_recipes / sizeof conv_recipes[0];

static uint64_t store(uint64_t value, enum conv_width width) {
  switch (width) {
    case CONV_U8: return (uint8_t)value;
    case CONV_U16: return (uint16_t)value;
    case CONV_U32: return (uint32_t)value;
    case CONV_U64: break;
  }
  return value;
}

uint64_t conv_run(const struct conv_step *steps, size_t step_count, uint64_t count) {
  uint64_t value = count;
  for (size_t i = 0; i < step_count; i++) {
    const struct conv_step *step = &steps[i];
    value = store(step->op == CONV_MUL ? value * step->operand : value / step->operand, step->width);
  }
  return value;
}
