expect gap(7, 7) == "0 s"
expect gap(0, 1) == "0.000001 s before"
expect gap(100_000_000, 0) == "100 s after"
expect gap(-1_050_000, 9_000_000) == "10.05 s before"
expect gap(1 << 60, -(1 << 60)) == "2305843009213.693952 s after"
