import ./assessment { Assessment }
import ./helpers { assessed, dead }
import ./histogram { Bin, Row }

test "the short report lists an unassessed location first, and never as lower priority" {
  output = short([assessed("deck", 0), dead("pier"), assessed("hanger", 1)], 5000, 1)
  expect output.starts_with("""
    UNASSESSED, and not known to be healthy
      pier: the stress never changes, so the gauge may be dead

    Locations by damage per hour, worst first
    """)
  expect output.contains("\n   1  hanger ") and output.ends_with("\n\nLower priority: deck\n")
}

test "the short report says when no location could be ranked" {
  expect short([dead("pier")], 5000, 1) == """
    UNASSESSED, and not known to be healthy
      pier: the stress never changes, so the gauge may be dead

    No location could be ranked.

    """
}

test "the short report shows the bins in which the counters differ, and no others" {
  rows: List<Row> = [
    Row { index: 0, old_bin: Bin { full: 1 }, new_bin: Bin {} },
    Row { index: 1, old_bin: Bin { half: 3 }, new_bin: Bin { half: 3 } },
    Row { index: 2, old_bin: Bin { half: 2 }, new_bin: Bin { half: 1 } },
  ]
  pier =
    location.of_assessment("pier", Assessment { rows, verdict: :unassessed(:counters_disagree) })
  expect short([assessed("deck", 0), pier], 50_000, 1).starts_with("""
    Gauge pier
    From MPa  Below  Old full  New full  Old half  New half
           0     50         1         0         0         0  DIFFERENT in pier
         100    150         0         0         2         1  DIFFERENT in pier
    The counters differ in 2 bins.

    UNASSESSED, and not known to be healthy
      pier: the old and new counters disagree

    Locations by damage per hour, worst first
    """)
}
