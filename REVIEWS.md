# Reviews

## 2027-01-08, at 1ceeb4a

Dungeons are written as in a saved file, from A1, with `/` between rows and "over" between levels. All else is rock.

I ran the page in Chromium, with its own mouse and key events. In 70 random dungeons of two levels, the stranded keys and the lit ground matched a model of my own, and the players' view and both handouts matched those of a twin with rock for each secret door. I also tried repainting rooms that have notes, Undo, opening a saved file twice, a file cut short, full storage, the players' window, odd text, and A4 and Letter PDFs. With six full levels, nothing that I timed took two seconds. I didn't try touch or another browser.

### Bugs, worst first

1. **A room's notes move to a different room, and are deleted with it.** On a blank sheet:
   1. With Room, drag C3 to E6. Name it "Throne room", and write a note.
   2. Drag C7 to E12, to make it longer.
   3. With Rock, drag C3 to C6 and E3 to E6, which leaves a passage. The room C7 to E12 is "Throne room", as it should be.
   4. With Room, drag C1 to E3, for a new room at the passage's far end.
   5. With Rock and Shift, drag C1 to E3, to erase the new room.

   Steps 4 and 5 don't touch C7 to E12, so it should keep its name and note. README.md says that notes follow their room, and go when it's filled with rock. But after step 4 the new room is "Throne room", and the old one is "Room 2". After step 5 the old one still stands, and its name and note are gone from the page and from what's saved, with no warning. Undo brings them back, until a reload.

2. **A room's number hides a trap, key, treasure or entrance on the game master's maps.** In `<.#~~~/..+~*~/###~~~`, the black disc of number 2 is drawn over the trap at B5, though the room has eight empty squares. Only two red specks of the trap show. A closet of one square loses its symbol too, such as the key at A4 in `<.+g/..##`, or the entrance in `<+..#/##..#`. The symbol should show, since the full map is offered as "Everything". It's hidden in Draw, in Play and in Print, and the room list names it but not its square.

3. **Ways in can spring a trap and pick up a key between the two entrances.** In `<^g.<`, go to Play and press "The entrance at A5". The party should come in at A5 and touch nothing else. README.md says that the button is "to come in there", and at this commit that coming in "picks up only what's in the square that's entered, and finds only a trap there". The party walks there instead, and the news is "Picked up the gold key. Sprang a trap!"

4. **A key that's let go off the sheet deletes the one that was placed.** In `<.G../.g#..`, with the gold key in hand, press on B1, slip into the left margin and let go. The key should be at B1 or still at B2, since placing it again moves it. The same slip with a door changes nothing. But now there's no gold key anywhere, and the check says "The gold door at A3 has no key."

5. **The middle of a door that's three squares wide is drawn sideways.** In `#######/#...#..#/#...+..#/#...+..#/#...+..#/#<..#..#`, the doors at C5, D5 and E5 should all lie along the wall. D5 is drawn at right angles to the other two, so the wall looks open on both sides of it.

### For the owner to decide

I tried each of these gaps, which a claim or README.md allows.

- **Stacked levels don't always line up.** Title the ticket's case 4 "The Drowned Abbey", and name its levels "Nave" and "The Flooded Undercroft". The second heading wraps, and on A4 that map prints 4 mm lower, which is over half a square. The ticket asks for the stairs to line up, and also for the headings to stay as they are.
- **The floor plan's frame isn't always the full map's,** though the ticket's cases say "both". In `<.S../..#..` they have columns 1 to 3 and 1 to 6. One frame for both would hint at the secret room.
- **The check carries keys from one entrance to another.** `<.G..#<g/..#..#..` gets "Every room and key can be reached.", though no ground joins the key to its door. A party that can't go round outside is stuck.
- **A search doesn't reach round an open door.** In `<.+../##^..`, open the door, step back to A2 and search. It "turns up nothing", though the trap at B3 is in one of the eight squares, and the lamp lights it.
- **The floor plan can show a level that takes a secret door to reach.** `<.G>/..##/S###/g###` over `###U./###..` has two pages, though the only key is behind the hidden door.
- **A hidden trap on deep water is a dry square on the floor plan,** which points it out. Paint one at B4 in `<.===/..===/..===`.
- **A secret door that's revealed shows through a shut door.** In `<.+S../..##..`, tick A4, and it's on the players' map before they've opened A3.
- **The first room is forgotten if the party never took a step there.** In `<.#<./..#..`, search at A1 and then come in at A4. The room that the players were shown is gone from their map.
