import test_tabs { css, open_tab }
import ../steps { cells_of, drag, open_with }

with test_tabs

test "the sample's rooms are listed under the keys that open them" {
  tab = open_tab("/")
  expect tab.texts(css(".verdict")) == ["Every room and key can be reached."]
  expect tab.texts(css(".stages p")) == [
    "From the entrance 1 2 4 6 8",
    "With the gold key 3 5",
    "With the ruby key 9",
    "With the jade key 7 10",
  ]
}

test "a key that opens no room says so, and a room behind three locks names all their keys" {
  tab = open_with("<gG.R.J../rj#####..")
  expect tab.texts(css(".facts"))[1] == "Jade door. Needs the gold, ruby and jade keys."
  expect tab.texts(css(".stages p")) == [
    "From the entrance 1",
    "With the gold key no rooms",
    "With the ruby key no rooms",
    "With the jade key 2",
  ]
}

test "a key that's moved behind its own door is reported at once, and ringed on the map" {
  tab = open_tab("/")
  tab.click("Key")
  tab.click("jade")
  drag(tab, "R33")
  expect tab.texts(css(".verdict")) == [
    "The jade key in room 7 can only be reached through its own door.",
    "Rooms 7, 10 can't be reached.",
  ]
  expect tab.texts(css(".room-number.unreached")) == ["7", "10"]
  expect tab.attribute(css(".stranded"), "transform") == "translate(1300 700)"
}

test "each of two stranded keys is reported and ringed" {
  tab = open_with("gG<Rr")
  expect tab.texts(css(".verdict")) == [
    "The gold key in room 1 can only be reached through its own door.",
    "The ruby key in room 2 can only be reached through its own door.",
    "Rooms 1, 2 can't be reached.",
  ]
  expect tab.count(css(".stranded")) == 2
}

test "pressing a problem shows where it is" {
  tab = open_with("<.....R")
  tab.click("The ruby door at A7 has no key.")
  expect cells_of(tab, ".chosen") == "A7"
}

test "pressing a warning about something out of reach shows where it is" {
  tab = open_with("<=.#$/.=.")
  tab.click("The treasure at A5 can't be reached.")
  expect cells_of(tab, ".chosen") == "A5"
  tab.click("Part of room 1 can't be reached.")
  expect tab.attribute("Notes for room 1", "aria-expanded") == "true"
}
