import ./problems
import ./survey { Survey }

test "a rolled dungeon has ten rooms, three keys to collect, and no problems" (seed: Int) {
  survey = Survey(roll(seed).dungeon)
  expect survey.rooms.size == 10 and survey.reach.keys.size == 3
  expect problems.find(survey) == []
}
