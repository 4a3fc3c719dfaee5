import ./made_up { answers, farm, farm_clued, farm_with, faults_in }

test "a pointer repeats the clue that it points to, and both have the whole answer" {
  linked = answers("Across\n1 See 4\n3 Steer\n4,1 Soggy pet\nDown\n1 Heifer\n2 Toddler")
  expect linked[0] == "1 See 4: Soggy pet = WETCAT" and linked[2] == "4, 1 Soggy pet = WETCAT"

  unmarked = answers("Across\n1 Pet\n3 With 2-Down, calf\n4 Damp\nDown\n1 Heifer\n2 See 3-Across.")
  expect unmarked[1] == "3 With 2-Down, calf = OXTOT"
  expect unmarked[4] == "2 See 3-Across: With 2-Down, calf = OXTOT"
}

test "a pointer keeps three dots at its end" {
  expect answers(farm.clues.replace("Toddler", "See 3..."))[4] == "2 See 3...: Beast = OXTOT"
}

test "a pointer can lead to its clue by way of another entry of the answer" {
  middle = each("", "3 See 1\n")
  found = answers("Across\n1,3,4 Sodden pets\n{middle}4 See 3\nDown\n1 Heifer\n2 Toddler")
  expect found.has("4 See 3: Sodden pets = CATOXWET")
}

test "a pointer's own links are part of the answer" {
  expect answers("Across\n1 Sodden pets\n3,4 See 1\nDown\n1 Heifer\n2 Toddler")[..2]
    == ["1 Sodden pets = CATOXWET", "3, 4 See 1: Sodden pets = CATOXWET"]
}

test "a pointer's direction tells apart two clues that both run on into it" {
  expect answers("Across\n1,2 Kitten\n3 Steer\n4 Damp\nDown\n1,2 Calf\n2 See 1d")[4]
    == "2 See 1d: Calf = COWTOT"
}

test "a bare pointer means the clue that links to it, or else the one that runs its own way" {
  rest = "\n3 Steer\n4 Damp\nDown\n1 Heifer\n2 See 1"
  expect answers("Across\n1,2 Kitten{rest}")[4] == "2 See 1: Kitten = CATTOT"
  expect answers("Across\n1 Pet{rest}")[4] == "2 See 1: Heifer = COWTOT"
}

test "a pointer that leads to no words is a mistake" {
  expect faults_in(farm_with("Beast", "See 9"))
    == ["3 Across points to 9, but the grid has no such answer."]
  expect faults_in(farm_with("Beast", "See 3"))
    == ["3 Across points to 3, which leads to no words."]
  expect faults_in(farm_clued(farm.clues.replace("Beast", "See 2").replace("Toddler", "See 3")))
    == [
      "3 Across points to 2, which leads to no words.",
      "2 Down points to 3, which leads to no words.",
    ]
}

test "each number that a pointer gives has to be in the answer" {
  expect faults_in(farm_with("Toddler", "See 3, 4"))
    == ["2 Down points to 4, which isn't part of the answer to 3 Across."]
  expect faults_in(farm_with("Toddler", "See 3 & 2 Across"))
    == ["2 Down points to 2 Across, which isn't part of the answer to 3 Across."]
  expect faults_in(farm_with("Beast", "See 1, 1"))
    == ["3 Across points to 1, which isn't part of the answer to 1 Across."]

  both = farm.clues.replace("1 Mouser", "1, 1 Yoga pose").replace("Beast", "See 1, 1, 3")
  expect answers(both)[1] == "3 See 1, 1, 3: Yoga pose = CATCOWOX"
}

test "a pointer's numbers can be written as a With clue's are, and wrapped" {
  pointer = each("See 1- and 3-Across", "See clues 1 and 3", "See 1,\n3 (3,2)", "[See 1a/3a]")
  expect answers(farm.clues.replace("Beast", pointer))[1]
    == "3 {pointer.replace("\n", " ")}: Mouser = CATOX"
}

test "“See” can be a whole clue, above a number on a line by itself" {
  expect answers(farm.clues.replace("Beast\n4 ", "See\n4\n"))[1..3]
    == ["3 See = OX", "4 Soaked = WET"]
}

test "a pointer with a direction that the grid doesn't have is a mistake" {
  expect faults_in(farm_clued("Across\n1 Pet\n3,2 Calf\n4 Damp\nDown\n1 Heifer\n2 See 3 Down"))
    == ["2 Down points to 3 Down, but the grid has no such answer."]
}
