# Two hours of writing without a break: 10,000 strokes of 100 points, with a tenth of them erased.
BEGIN {
  for (n = 1; n <= 10000; n++) {
    printf "%.1f stroke", n * 0.7
    for (i = 0; i < 100; i++) printf " %d,%d", n * 37 % 4000 + i + 20 * sin(i / 5), n % 3000 + 30 * cos(i / 7 + n)
    print ""
    if (n % 10 == 0) printf "%.1f erase %d\n", n * 0.7, n - 3
  }
}
