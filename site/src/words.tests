test "a figure is rounded to two places, and keeps its zeros only in a column" {
  (top, bottom, plain, in_column) = each(
    (63, 8, "7.88", "7.88"),
    (41, 20, "2.05", "2.05"),
    (24, 5, "4.8", "4.80"),
    (2999, 1000, "3", "3.00"),
    (201, 200, "1.01", "1.01"),
    (1, 201, "0", "0.00"),
  )
  expect figure(Fraction { top, bottom }) == plain
  expect column_figure(Fraction { top, bottom }) == in_column
}
