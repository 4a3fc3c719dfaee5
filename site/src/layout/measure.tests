import ./format { bold, plain }

// At 10 points a digit is 5.57 points wide, and a space is 2.78.
pub const ten_point = Format { smallest_type: 10 }

test "text is as wide as its letters" {
  expect width(ten_point, plain, "Mill") == 1909  // (834 + 3 × 223) × 1.27, rounded up.
  expect width(ten_point, bold, "Mill") == 2119   // (834 + 3 × 278) × 1.27
  expect width(ten_point, Style { extra: 10 }, "Mill") == 3818
}
