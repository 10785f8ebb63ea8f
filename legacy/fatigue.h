/* The office's fatigue module: a rainflow counter and a table of damage curves. */
#ifndef FATIGUE_H
#define FATIGUE_H

#include <stddef.h>
#include <stdint.h>

#define FATIGUE_OK 0
#define FATIGUE_NO_MEMORY 1
#define FATIGUE_TOO_FEW_BINS 2

/* Bin i holds the ranges from i * width up to, but not including, (i + 1) * width. */
struct fatigue_bin {
  int64_t full;
  int64_t half;
};

/* Counts cycles by the three-point method of ASTM E1049, and adds them to the bins. Stresses and
   the width are in kPa, and the width must be positive. Returns one of the codes above. */
int fatigue_rainflow(const int32_t *stress, size_t n, int32_t width, struct fatigue_bin *bins,
                     size_t nbins);

struct fatigue_curve;

/* Returns NULL if there is no such curve. */
const struct fatigue_curve *fatigue_find_curve(const char *name);

/* Returns the fraction of a detail's life that one full cycle uses up, or -1 if the range is off
   the curve. */
double fatigue_damage(const struct fatigue_curve *curve, double range_mpa);

#endif
