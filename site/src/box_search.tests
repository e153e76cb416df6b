test "other searches don't ask for a box" {
  search =
    each("", "box", "3", "3 box", "box3", "toolbox 3", "boxes 3", "box 3rd", "box 2.5", "box, 3")
  expect read_box_search(search) is none
}

test "a search can ask for several boxes, and keeps its other words" {
  asked = read_box_search("Bo's (Box 3), c++ box\u{a0}12 2027-03-03") else never
  expect asked.numbers == ["3", "12"]
  expect asked.other_words.words().list() == ["bo's", "c++", "2027-03-03"]
  expect [1, 2, 3, 12].filter(number => asked.asks_for(number, [])) == [3, 12]
}

expect read_box_search("box 99999999999999999999")?.asks_for(9, ["Box 9"]) == false

test "a box is asked for whatever else is typed around it" (
  before: Text,
  number: u16,
  after: Text,
) {
  expect read_box_search("{before} Box {Int(number) + 1} {after}")?.asks_for(Int(number) + 1, [])
    == true
}
