#include "fatigue.h"

#include <math.h>
#include <stdlib.h>
#include <string.h>

/* ---- Rainflow counting ---- */

static int64_t span(int32_t a, int32_t b) { return llabs((int64_t)a - b); }

/* Copies the first sample, each peak and valley, and the last sample. Returns how many. */
static size_t find_reversals(const int32_t *stress, size_t n, int32_t *out) {
  size_t count = 0;
  int slope = 0;

  out[count++] = stress[0];
  for (size_t i = 1; i < n; i++) {
    int step = (stress[i] > stress[i - 1]) - (stress[i] < stress[i - 1]);
    if (step == 0) continue;
    if (step == -slope) out[count++] = stress[i - 1];
    slope = step;
  }
  if (slope != 0) out[count++] = stress[n - 1];
  return count;
}

int fatigue_rainflow(const int32_t *stress, size_t n, int32_t width, struct fatigue_bin *bins,
                     size_t nbins) {
  if (n == 0) return FATIGUE_OK;
  int32_t *p = malloc(n * sizeof *p);
  if (!p) return FATIGUE_NO_MEMORY;

  /* The points that are still open are p[start] to p[top - 1]. */
  size_t count = find_reversals(stress, n, p), start = 0, top = 0;
  for (size_t i = 0; i < count; i++) {
    p[top++] = p[i];
    while (top - start >= 3) {
      int64_t x = span(p[top - 1], p[top - 2]), y = span(p[top - 2], p[top - 3]);
      if (x < y) break;
      if ((size_t)(y / width) >= nbins) goto too_few_bins;
      if (top - start == 3) {
        bins[y / width].half++;
        start++;
      } else {
        bins[y / width].full++;
        p[top - 3] = p[top - 1];
        top -= 2;
      }
    }
  }

  for (size_t i = start + 1; i < top; i++) {
    int64_t y = span(p[i], p[i - 1]);
    if ((size_t)(y / width) >= nbins) goto too_few_bins;
    bins[y / width].half++;
  }
  free(p);
  return FATIGUE_OK;

too_few_bins:
  free(p);
  return FATIGUE_TOO_FEW_BINS;
}

/* ---- Damage curves ---- */

/* A curve has slope 3 down to its knee, and then slope 5. Ranges that would take more than
   CUTOFF_CYCLES to crack the detail do no damage. */
#define REFERENCE_CYCLES 2e6
#define KNEE_CYCLES 5e6
#define CUTOFF_CYCLES 1e8

struct fatigue_curve {
  const char *name;
  double strength_mpa; /* the range that the detail survives REFERENCE_CYCLES times */
  double highest_mpa;  /* where the curve ends */
};

/* These figures are made up. Don't assess a real bridge with them. */
static const struct fatigue_curve curves[] = {
    {"plate", 150, 700},
    {"bolted", 100, 600},
    {"stiffener", 75, 500},
    {"coverplate", 50, 400},
};

const struct fatigue_curve *fatigue_find_curve(const char *name) {
  for (size_t i = 0; i < sizeof curves / sizeof curves[0]; i++) {
    if (strcmp(curves[i].name, name) == 0) return &curves[i];
  }
  return NULL;
}

double fatigue_damage(const struct fatigue_curve *curve, double range_mpa) {
  if (range_mpa < 0 || range_mpa > curve->highest_mpa) return -1;

  double knee_mpa = curve->strength_mpa * cbrt(REFERENCE_CYCLES / KNEE_CYCLES);
  if (range_mpa >= knee_mpa) return pow(range_mpa / curve->strength_mpa, 3) / REFERENCE_CYCLES;

  double damage = pow(range_mpa / knee_mpa, 5) / KNEE_CYCLES;
  return damage < 1 / CUTOFF_CYCLES ? 0 : damage;
}
