# Mistakes for plant_mistakes.py. Each has what's wrong, its file in site/src, the text to take out
# and to put in, and the command that has to catch it. The first five once got past the tests.

Deep water is painted where the shallow water is
views/paper.stet
- d={drawing.deep_water}
+ d={drawing.water}
test views/draw_screen.tests

A room's number is off its middle
rules/numbers.stet
- middle(room, dungeon)
+ room.cells.key_at(0)
test views/draw_screen.tests

Remembered ground goes dark
views/lamplight.stet
- d={scene.map.ground}
+ d={scene.light}
test views/play_screen.tests

The game master's map doesn't show what was opened or taken
views/play_screen.stet
- drawing.full_map(session.dungeon, session.party,
+ drawing.full_map(session.dungeon, party.Party {},
- import ../rules/drawing
+ import ../rules/drawing\nimport ../rules/party
test views/play_screen.tests

Letting go of the party doesn't end the step
views/play_screen.stet
- on.release={session.end_step()}
+ on.release={}
test views/play_screen.tests

Light cuts through a corner
rules/sight.stet
- { beside } else { beyond }\n  }
+ { beside } else { Cell { ..beside, y: beyond.y } }\n  }
prove rules/sight.stet next_on_line

A shut door lets light through
rules/party.stet
- tile.is_door() and @trodden.has(cell)
+ tile.is_door() and (@trodden.has(cell) or @found.has(cell))
prove rules/party.stet in_view

A door is seen through a corner
rules/party.stet
- sheet.just_beyond(ground, place)
+ ground.flat_map(cell => cell.ring())
prove rules/party.stet in_view

A view isn't remembered on arrival
rules/party.stet
- { @found.add(cell) }\n  @remembered = @seen(dungeon)
+ { @found.add(cell) }
prove rules/party.stet move_to

A step opens the door beside it
rules/party.stet
- @marker = cell\n
+ @marker = cell\n  @trodden.add(cell.moved(0, -1))\n
prove rules/party.stet move_to

A search reaches through a corner
rules/party.stet
- cells_in_reach(dungeon, place).filter
+ place.ring().filter
prove rules/party.stet search

A door that's revealed far away goes on the map
rules/party.stet
- == :secret_door and is_on_map
+ == :secret_door or is_on_map
prove rules/party.stet discover

A secret that's painted over a found one is found too
rules/adventure.stet
- @party.reset_cell(@dungeon, cell)
+ if tile is not :trap(_) { @party.reset_cell(@dungeon, cell) }
prove rules/adventure.stet paint_cells

The players' map has ground that they haven't seen
rules/drawing/players_map.stet
- party.seen(disguised)
+ joined_to_entrances(disguised)
prove rules/drawing.stet seen_squares

The floor plan has the secret rooms
rules/drawing/floor_plan.stet
- joined_to_entrances(disguised)
+ joined_to_entrances(dungeon)
prove rules/drawing.stet plan_squares

A tap on a hidden door gets no remark
rules/moves.stet
- if start != target and
+ if dungeon.at(target) != :secret_door and start != target and
prove rules/moves.stet hidden_doors_act_like_rock

The news hints at a hidden door
rules/travel.stet
- if tile is :key(_, _) {
+ if tile is :key(_, _) or dungeon.at(cell.moved(0, 1)) == :secret_door {
test rules/secrets.tests

A tap opens a door on its way
rules/travel.stet
- seen.has(cell) and is_open(party, dungeon, cell)
+ seen.has(cell) and (is_open(party, dungeon, cell) or party.can_enter(dungeon, cell))
test rules/travel.tests

A tap takes a way that the party hasn't seen
rules/travel.stet
- seen.has(cell) and is_open
+ is_open
test rules/travel.tests

A drag stops at a wall that it could slide along
rules/travel.stet
- .filter(step => party.can_enter(dungeon, step))
+ .filter(step => step.is_on_sheet())
- _ = party.step(dungeon, next else return)
+ if not party.step(dungeon, next else return) { return }
test rules/travel.tests

The players' window draws the full map
views/players_window.stet
- scene={drawing.players_scene(session.dungeon, session.party)}
+ scene={drawing.Scene { ..drawing.players_scene(session.dungeon, session.party), map: drawing.full_map(session.dungeon, session.party, 0) }}
test views/players_window.tests

The printed map so far forgets the play
rules/handouts.stet
- level => drawing.players_map(adventure.dungeon, adventure.party,
+ level => drawing.players_map(adventure.dungeon, party.Party {},
- import ./sheet
+ import ./party\nimport ./sheet
test views/print_screen.tests

The floor plan forgets the doors that were found
rules/handouts.stet
- level => drawing.floor_plan(adventure.dungeon, adventure.party,
+ level => drawing.floor_plan(adventure.dungeon, party.Party {},
- import ./sheet
+ import ./party\nimport ./sheet
test views/print_screen.tests

The players' tap is taken for the game master's
views/play_screen.stet
- by_game_master: shows_secrets
+ by_game_master: true
test views/play_screen.tests

Start over leaves the secrets found
state/playing.stet
- Party { lamp: it.party.lamp }
+ Party { lamp: it.party.lamp, found: it.party.found }
test views/play_screen.tests

Changing the lamp goes round the party's memory
state/playing.stet
- it.party.change_lamp(it.dungeon, lamp)
+ it.party.lamp = lamp
test views/play_screen.tests

Ticking a secret goes round the party's memory
state/playing.stet
- it.party.discover(it.dungeon, cell)
+ _ = it.party.found.add(cell)
test views/play_screen.tests

A door that's hidden again stays open
state/playing.stet
- it.party.reset_cell(it.dungeon, cell)
+ _ = it.party.found.swap_remove(cell)
test views/play_screen.tests

One of two stranded keys is left off the list
views/report.stet
- problems.find(survey)
+ problems.find(survey).filter(problem => not problem.text.starts_with("The ruby key"))
test views/report.tests

Only the first problem is printed
views/printouts.stet
- { <p class="problem">{problem.text}</p> }
+ { if index == 0 { <p class="problem">{problem.text}</p> } }
test views/print_screen.tests

The check starts from stairs down
rules/reach.stet
- entrances = dungeon.find(:entrance)
+ entrances = dungeon.find(:entrance) + dungeon.find(:stairs_down)
prove rules/reach.stet explore

A key that's moved takes its water with it
rules/adventure.stet
- @dungeon.at(cell).emptied()
+ :floor
test rules/adventure.tests

A thing in water has no ripple
rules/drawing.stet
- square.cell, square.tile.emptied()
+ square.cell, square.tile
test rules/drawing.tests

The check goes down stairs, but not up them
rules/reach.stet
- is some(end) { found.push(end) }
+ is some(end) and end.level > from.level { found.push(end) }
prove rules/reach.stet ways_on

A level with nothing to show gets a page
rules/handouts.stet
- not page.map.ground.is_empty()
+ not page.map.ground.is_empty() or not page.name.is_empty()
test rules/secrets.tests

The players hear of a secret that's revealed on another level
state/playing.stet
-  and it.level == @level
+  and it.level >= 0
test views/play_screen.tests

The players are told the level's number
views/play_screen.stet
- } else {\n    cell.label()
+ } else {\n    session.dungeon.label(cell)
test views/play_screen.tests

The party walks while the game master looks at another level
state/playing.stet
- @place?.level == @level
+ @place is not none
test views/play_screen.tests

Undo shows the level of the step before
state/session.stet
- restore(next, @changed_level)
+ restore(next, next.changed_level)
test views/level_bar.tests

The floor plan is framed like the full map, with room for the secrets
rules/handouts.stet
- drawing.plan_frame(adventure.dungeon, adventure.party)
+ drawing.full_frame(adventure.dungeon)
test views/print_screen.tests

The full map's frame cuts off deep water
rules/drawing/full_map.stet
- dungeon.cells().filter(cell => dungeon.at(cell) != :rock)
+ dungeon.cells().filter(cell => dungeon.at(cell).is_walkable())
prove rules/drawing.stet full_frame

The frame's rows are lettered from A
views/paper.stet
- sheet.row_letter(y)
+ sheet.row_letter(y - frame.top)
test views/printouts.tests

A small frame's squares grow past 25 mm
views/printouts.stet
- widest_square_mm = 25
+ widest_square_mm = 26
test views/printouts.tests

The button counts a secret level among a handout's sheets
views/print_screen.stet
- @handout?.pages.size else session.dungeon.level_count()
+ session.dungeon.level_count()
test views/print_screen.tests

A note that waits in an alcove shows in that room
rules/notes.stet
- @state() != :waiting and room.cells.has(@cell)
+ room.cells.has(@cell)
test rules/notes.tests

A note follows what's left of its room into the room next door
rules/changes.stet
- part.body.has_any(room.cells) and @source_of(part)?.number == room.number
+ part.cells.has_any(room.cells) or @source_of(part)?.number == room.number
test rules/notes.tests

A note leaves its room for one that's dug over its alcove
rules/changes.stet
- part.cells.has_any(room.body)
+ part.cells.has_any(room.cells)
test rules/notes.tests

Two closets write their numbers on one square
rules/numbers.stet
- taken.add(place.cell)
+ taken.add(middles[index])
test rules/numbers.tests

The full map is smaller in landscape than in portrait
views/printouts.css
- 75vh
+ 70vh
test views/printouts.tests

Ways in is taken for a click on the map
views/party_panel.stet
- playing.choose_way_in(cell)
+ playing.tap(cell, by_game_master: true)
test views/play_screen.tests
