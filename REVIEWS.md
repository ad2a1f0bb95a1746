# Reviews

Bugs 1, 2 and 3 of the first review, and bugs 1 and 2 of the second, have been fixed. The rest still stand.

## 2027-01-08, at 1ceeb4a

Dungeons are written as in a saved file, from A1, with `/` between rows and "over" between levels. All else is rock.

I ran the page in Chromium, with its own mouse and key events. In 70 random dungeons of two levels, the stranded keys and the lit ground matched a model of my own, and the players' view and both handouts matched those of a twin with rock for each secret door. I also tried repainting rooms that have notes, Undo, opening a saved file twice, a file cut short, full storage, the players' window, odd text, and A4 and Letter PDFs. With six full levels, nothing that I timed took two seconds. I didn't try touch or another browser.

### Bugs, worst first

1. **A room's notes move to a different room, and are deleted with it.** On a blank sheet:
   1. With Room, drag C3 to E6. Name it "Throne room", and write a note.
   2. Drag C7 to E12, to make it longer.
   3. With Rock, drag C3 to C6 and E3 to E6, which leaves a passage. The room C7 to E12 is "Throne room", as it should be.
   4. With Room, drag C1 to E3, for a new room at the passage's far end.
   5. With Rock and Shift, drag C1 to E3, to erase the new room.

   Steps 4 and 5 don't touch C7 to E12, so it should keep its name and note. README.md says that notes follow their room, and go when it's filled with rock. But after step 4 the new room is "Throne room", and the old one is "Room 2". After step 5 the old one still stands, and its name and note are gone from the page and from what's saved, with no warning. Undo brings them back, until a reload.

2. **A room's number hides a trap, key, treasure or entrance on the game master's maps.** In `<.#~~~/..+~*~/###~~~`, the black disc of number 2 is drawn over the trap at B5, though the room has eight empty squares. Only two red specks of the trap show. A closet of one square loses its symbol too, such as the key at A4 in `<.+g/..##`, or the entrance in `<+..#/##..#`. The symbol should show, since the full map is offered as "Everything". It's hidden in Draw, in Play and in Print, and the room list names it but not its square.

3. **Ways in can spring a trap and pick up a key between the two entrances.** In `<^g.<`, go to Play and press "The entrance at A5". The party should come in at A5 and touch nothing else. README.md says that the button is "to come in there", and at this commit that coming in "picks up only what's in the square that's entered, and finds only a trap there". The party walks there instead, and the news is "Picked up the gold key. Sprang a trap!"

4. **A key that's let go off the sheet deletes the one that was placed.** In `<.G../.g#..`, with the gold key in hand, press on B1, slip into the left margin and let go. The key should be at B1 or still at B2, since placing it again moves it. The same slip with a door changes nothing. But now there's no gold key anywhere, and the check says "The gold door at A3 has no key."

5. **The middle of a door that's three squares wide is drawn sideways.** In `#######/#...#..#/#...+..#/#...+..#/#...+..#/#<..#..#`, the doors at C5, D5 and E5 should all lie along the wall. D5 is drawn at right angles to the other two, so the wall looks open on both sides of it.

### For the owner to decide

I tried each of these gaps, which a claim or README.md allows.

- **Stacked levels don't always line up.** Title the ticket's case 4 "The Drowned Abbey", and name its levels "Nave" and "The Flooded Undercroft". The second heading wraps, and on A4 that map prints 4 mm lower, which is over half a square. The ticket asks for the stairs to line up, and also for the headings to stay as they are.
- **The floor plan's frame isn't always the full map's,** though the ticket's cases say "both". In `<.S../..#..` they have columns 1 to 3 and 1 to 6. One frame for both would hint at the secret room.
- **The check carries keys from one entrance to another.** `<.G..#<g/..#..#..` gets "Every room and key can be reached.", though no ground joins the key to its door. A party that can't go round outside is stuck.
- **A search doesn't reach round an open door.** In `<.+../##^..`, open the door, step back to A2 and search. It "turns up nothing", though the trap at B3 is in one of the eight squares, and the lamp lights it.
- **The floor plan can show a level that takes a secret door to reach.** `<.G>/..##/S###/g###` over `###U./###..` has two pages, though the only key is behind the hidden door.
- **A hidden trap on deep water is a dry square on the floor plan,** which points it out. Paint one at B4 in `<.===/..===/..===`.
- **A secret door that's revealed shows through a shut door.** In `<.+S../..##..`, tick A4, and it's on the players' map before they've opened A3.
- **The first room is forgotten if the party never took a step there.** In `<.#<./..#..`, search at A1 and then come in at A4. The room that the players were shown is gone from their map.

## 2027-01-08, second review, at 71c74a9

The code is as it was, so the findings above still stand. Dungeons are written in the same way.

I ran the released site in Chromium, and looked where the first review didn't: emulated touch on phones and tablets, landscape paper, rooms that are erased bit by bit, the news, and the room list's wording. These held:

- After each of ten runs of 60 random actions in Draw and Play, Undo and Redo went through every saved state exactly, and the players' window and a reload showed the same map.
- The check found no problem in 150 rolled dungeons.
- Painting, dragging and tapping by one finger, shortcuts behind a dialog or after a button goes, typing with an input method, and going Back to a tab after another had saved.
- A note of 700 words printed whole, and a floor plan with a long title kept to one sheet.

I didn't try a real phone, a real printer or another browser.

### Bugs, worst first

1. **An erased room's name and notes end up in the room next door.** On a blank sheet:
   1. With Room, drag C3 to E5, and C7 to E9. With Floor, join them at D6.
   2. Name room 1 "Kitchen" and room 2 "Lair", and write a note in each.
   3. With Rock, drag round the lair's edge, from C7 to C9, E9 and E7.
   4. Drag from D8 to D6, to erase the rest.

   All of the lair is rock, so its notes should be gone, as README.md says. They do go if it's erased by one rectangle. But the kitchen is now "Kitchen / Lair" and has both notes, on the page, in what's saved and in the printed room list. Unlike bug 1 above, this takes no new room.

2. **In landscape, the full map is cut across two sheets.** Print the sample's full map on A4 in landscape, as someone who wants larger squares would. The map should come out whole, as it does in portrait. The first sheet has only the heading, the second has the map down to row Y, and the third has the bottom walls of rooms 6 and 10, above the room list. Letter takes three sheets too, and so does the single room of the ticket's case 1 on A4. Nothing on the page says to print in portrait.

3. **On a phone that's held sideways, the page gets stuck on the map.** On a touch screen of 844 by 390, go to Play and flick up from the top bar, to see the rest of the map. The map is 610 pixels tall, so it now fills the screen. It should be possible to scroll on to Search, or back to the tabs. But no swipe scrolls the page, even at the screen's edge. The same happens in Draw, where a swipe paints a room.

4. **A double door with rock behind it is drawn sideways in an east or west wall.** That's a front gate, or a false door. In `#####/#..+#/#<.+#`, the doors at B4 and C4 should lie along the wall, as they do in a north or south wall. Both stick out at right angles on the game master's maps and on the floor plan. The players' view has them right until the party opens one, and then that one turns. Bug 5 above is a different case.

5. **Old news is shown after it has stopped being true.** In `<.G../..#..`, walk east into the door. In Draw, paint a plain door at A3, and go back to Play. It still says "The door needs the gold key.", though there's no locked door. News even outlasts its dungeon. In `<.../....`, search before moving, and then choose New and Blank sheet. Play should say "The party has no way in", and says "The search turns up nothing."

6. **A search can report "Sprang a trap!"** In `<.../....`, step to A2. In Draw, paint a trap there, under the party. In Play, step to A3 and search. The news should be "Found a trap!", since the party only searched. It's "Sprang a trap!"

7. **The top bar is too wide for a phone with a touch screen.** It needs 412 pixels, on all three screens. At 390, half of Help is off the edge. At 360, all of it is, with some of Redo. The tests expect every screen to fit a phone.

### For the owner to decide

- **One Undo too many in Play can lose drawing unseen.** In `<...#../....#..`, paint a secret door at A5. In the players' view, take a step and press Ctrl+Z twice. The second press removes the door, and the map and panel don't change. The next step clears Redo, so the door is gone for good.
- **Typing in joined rooms joins their notes for good.** In `<..#../...+../...#..`, name both rooms, paint floor from A4 to C4, add one letter to the notes, and put the wall back. The larger room has both names and notes, and the other has none.
- **The room list can say less than a room takes.** In `<.G../g.S..`, room 2 takes the gold key or a secret door, but it's listed under "From the entrance", and is said to need neither. In `<g#..#..#/rjG..R..#/..#..J..#`, room 3 "Needs the gold key.", though it takes the ruby or the jade one too.
- **A pinch often doesn't zoom.** It doesn't in Draw with any tool but Select, nor in Play if the first finger lands on or beside the flame. A phone's squares are 10 pixels wide, so that leaves the zoom buttons. In Draw, a third finger paints.
- **Print forgets which printout was chosen.** Choose the floor plan, and then reload, or go to Play and back. Unless Play is turned to the players, the full map is back, with its secrets, for anyone who's looking.
- **Crossing a found trap gets no news.** In `<^../....`, search, and drag to A4. The party goes over the trap, and nothing says so.
