import ./format { plain }
import ./length { point }
import ./measure { ten_point }

test "a heading that's too long is cut short" {
  expect abridge(ten_point, plain, "11 22 33 44 55", 26 * point, 2) == ["11 22", "33…"]
  expect abridge(ten_point, plain, "11 22 33 44", 26 * point, 2) == ["11 22", "33 44"]
}

test "an ellipsis comes after a whole word, or else after a hyphen" {
  expect abridge(ten_point, plain, "1 2345 6789", 32 * point, 1) == ["1…"]
  expect abridge(ten_point, plain, "12345 6789", 32 * point, 1) == ["123-…"]
}

test "the longest wording that fits is chosen" {
  expect first_to_fit(ten_point, plain, ["11 22 33", "44 55", "6"], 26 * point, 1) == ["44 55"]
}
