// The C side of legacy.stet.
// files: legacy
// cc: -Ilegacy legacy/fatigue.c -lm
#include <string.h>
#include "fatigue.h"
#include "stet.h"

// No range is larger than the distance from the lowest sample to the highest.
static size_t bins_needed(I32List samples, int32_t width) {
  if (samples.size == 0) return 0;

  int64_t lowest = samples.data[0], highest = samples.data[0];
  for (size_t i = 1; i < samples.size; i++) {
    if (samples.data[i] < lowest) lowest = samples.data[i];
    if (samples.data[i] > highest) highest = samples.data[i];
  }
  return lowest == highest ? 0 : (highest - lowest) / width + 1;
}

static StetOutcome legacy_rainflow(I32List samples, int32_t width, StetOutcome ok(BinList result)) {
  size_t bin_count = bins_needed(samples, width);
  struct fatigue_bin *bins = stet_allocate(bin_count * sizeof *bins);
  int code = fatigue_rainflow(samples.data, samples.size, width, bins, bin_count);
  if (code == FATIGUE_NO_MEMORY) return stet_fail("it ran out of memory");
  if (code != FATIGUE_OK) return stet_fail("it returned error %d", code);

  BinList result = {0};
  for (size_t i = 0; i < bin_count; i++) {
    stet_push(&result, (Bin){.full = bins[i].full, .half = bins[i].half});
  }
  return ok(result);
}

static StetOutcome legacy_damage_per_cycle(Text curve, I32List ranges, StetOutcome ok(F64List result)) {
  // C would stop reading the name at a zero byte.
  bool is_whole_name = strlen(curve.data) == curve.size;
  const struct fatigue_curve *found = is_whole_name ? fatigue_find_curve(curve.data) : NULL;
  if (!found) return fail_with_UnknownCurve((UnknownCurve){0});

  F64List damages = {stet_allocate(ranges.size * sizeof(double)), ranges.size};
  for (size_t i = 0; i < ranges.size; i++) {
    damages.data[i] = fatigue_damage(found, ranges.data[i] / 1000.0);  // The curves take MPa.
  }
  return ok(damages);
}
