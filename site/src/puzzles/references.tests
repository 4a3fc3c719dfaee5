test "only a clue that says nothing else is a pointer" {
  expect pointer_in("See 5") == Reference { number: 5, direction: none }
  expect pointer_in("See 17-Across.")
    == Reference { number: 17, direction: :across, is_spelled: true }
  expect pointer_in("see 2 Down") == Reference { number: 2, direction: :down, is_spelled: true }
  expect pointer_in("See 5 (4-5)") == Reference { number: 5, direction: none }
  for rest in ["ships sail by", "ships (4)", "(or 6)", "(4) again", "(4", "()", "(4) (5)"] {
    expect pointer_in("See 5 {rest}") is none
  }
}

test "brackets that only mention a word aren't a length" {
  expect pointer_in("See 5 {each("(first word)", "(one wordsmith)", "(one)", "(word)")}") is none
}
