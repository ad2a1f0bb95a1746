import random
import ./adventure { Adventure }
import ./drawing { Drawing, floor_plan, full_map, players_map, players_scene }
import ./handouts
import ./helpers { a_bit_of_everything, at, drawn, scattered }
import ./keys
import ./moves
import ./outline { ground_path }
import ./party { Lamp }
import ./problems
import ./reach
import ./survey { Survey }
import ./travel

type Event =
  | drag(Cell)
  | tap(Cell)
  | search
  | take_stairs
  | change_lamp(Lamp)
  | masters_tap(Cell)
  | hide_again(Cell)
  | paint(Cell, Tile)

// Returns all that the players are told.
fn play(edit world: Adventure, event: Event) -> (List<Text>, Text?) {
  before = copy world.party
  var remark: Text? = none
  match event {
    :drag(cell) => remark = moves.drag(edit world.party, world.dungeon, cell)
    :tap(cell) => remark = moves.tap(edit world.party, world.dungeon, cell)
    :search => remark = moves.search(edit world.party, world.dungeon)
    :take_stairs => remark = moves.take_stairs(edit world.party, world.dungeon)
    :change_lamp(lamp) => world.party.change_lamp(world.dungeon, lamp)
    :masters_tap(cell) => remark = moves.masters_tap(edit world.party, world.dungeon, cell)
    :hide_again(cell) => world.party.reset_cell(world.dungeon, cell)
    :paint(cell, tile) => world.paint([cell], tile)
  }

  (travel.news(world.dungeon, before, world.party), remark)
}

// A dungeon, and a twin that has rock in place of each secret door for as long as that's hidden.
data Twins { real: Adventure, plain: Adventure }

fn Twins.new(dungeon: Dungeon) -> Twins {
  plain = dungeon.repainted((_, tile) => if tile == :secret_door { :rock } else { tile })
  Twins { real: Adventure { dungeon }, plain: Adventure { dungeon: plain } }
}

fn Twins.expect_alike_after(edit self, event: Event) {
  told = play(edit @real, event)
  doors = @real.dungeon.find(:secret_door)
  for cell in doors {
    if @real.party.found.has(cell) { @plain.dungeon.paint(cell, :secret_door) }
  }

  expect play(edit @plain, event) == told
  to_fill =
    doors.filter(cell => not @real.party.found.has(cell) and @plain.dungeon.at(cell) != :rock)
  if not to_fill.is_empty() { @plain.paint(to_fill, :rock) }
  expect players_scene(@real.dungeon, @real.party) == players_scene(@plain.dungeon, @plain.party)
  expect floor_plan(@real.dungeon, @real.party, 0) == floor_plan(@plain.dungeon, @plain.party, 0)
  expect @real.party == @plain.party
}

const side = 5
const mix: List<Tile> = a_bit_of_everything + List.filled(5, Tile.secret_door)

// The game master's events are aimed at secret doors, which a random cell would seldom be.
fn random_event(world: Adventure, seed: Int) -> Event {
  var dice = random.new(seed)
  cell = Cell { x: dice.below(side), y: dice.below(side) }
  (doors, found) = (world.dungeon.find(:secret_door) + [cell], world.party.found.keys() + [cell])
  match dice.below(12) {
    0..=3 => :drag(cell)
    4 | 5 => :tap(cell)
    6 => :search
    7 => :change_lamp(Lamp.all[dice.below(Lamp.all.size)])
    8 => :masters_tap(doors[dice.below(doors.size)])
    9 => :hide_again(found[dice.below(found.size)])
    else => :paint(cell, mix[dice.below(mix.size)])
  }
}

test "whatever happens in play, the players can't tell a hidden door from rock" (seed: Int) {
  set_time_limit(120s)
  var dungeon = scattered(seed, side, mix), dice = random.new(seed)
  dungeon.paint(at("C3"), :entrance)
  var twins = Twins(dungeon)
  for _ in 0..30 {
    twins.expect_alike_after(random_event(twins.real, dice.below(1 << 30)))
  }
}

test "a door that's hidden again is like any other wall, even once it's dug out of sight" {
  var twins = Twins(drawn("S<........."))
  door = at("A1")
  for event in [Event.search, :hide_again(door), :drag(at("A11")), :paint(door, :floor)] {
    twins.expect_alike_after(event)
  }
}

test "a party whose doorway is hidden again doesn't jump back when the door is found" {
  var twins = Twins(drawn("<S"))
  for event in [Event.search, :drag(at("A2")), :hide_again(at("A2")), :search] {
    twins.expect_alike_after(event)
  }

  expect twins.real.party.place(twins.real.dungeon) == at("A1")
}

fn maps_of(world: Adventure) -> List<Drawing> {
  Adventure { dungeon, party, .. } = world
  [players_map(dungeon, party, 0), floor_plan(dungeon, party, 0), full_map(dungeon, party, 0)]
}

test "in the check, in play and on every map, stairs on one level are floor with a symbol" (
  seed: Int,
) {
  set_time_limit(120s)
  stairs = each(Tile.stairs_down, Tile.stairs_up)
  dungeon = scattered(seed, side, mix + [:entrance] + List.filled(6, stairs))
  var real = Adventure { dungeon }, dice = random.new(seed)
  var plain = copy real
  plain.paint(dungeon.find(stairs), :floor)
  expect reach.explore(dungeon) == reach.explore(plain.dungeon)
  expect keys.stranded(dungeon) == keys.stranded(plain.dungeon)
  for cell in dungeon.find(stairs) {
    flood = Event.paint(real.party.place(real.dungeon) else cell, :deep_water)
    other = if dice.chance(0.2) { flood } else { random_event(real, dice.below(1 << 30)) }
    for event in [Event.masters_tap(cell), other] {
      plain_event = match event {
        :paint(to, tile) if tile == stairs => Event.paint(to, :floor)
        else => event
      }

      expect play(edit real, event) == play(edit plain, plain_event)
      expect real.party.place(real.dungeon) == plain.party.place(plain.dungeon)
    }
  }

  plain_maps = maps_of(plain)
  for index, map in maps_of(real) {
    expect Drawing { ..map, marks: map.marks.filter(mark => mark.tile != stairs) }
      == plain_maps[index]
    expect map.marks.filter(mark => mark.tile == stairs).map(mark => mark.cell)
      == real.dungeon.find(stairs).filter(cell => map.ground.contains(ground_path([cell])))
  }
}

test "a thing in water is checked, found, sprung and picked up like one on floor" (seed: Int) {
  set_time_limit(120s)
  var dungeon = scattered(seed, side, a_bit_of_everything), dice = random.new(seed)
  dungeon.paint(at("C3"), :entrance)
  var wet = Adventure { dungeon: dungeon.repainted((_, tile) => tile.painted_on(:water)) }
  var dry = Adventure { dungeon: dungeon.repainted((_, tile) => tile.on_floor()) }
  expect problems.find(Survey(wet.dungeon)) == problems.find(Survey(dry.dungeon))
  for _ in 0..12 {
    event = random_event(dry, dice.below(1 << 30))
    expect play(edit wet, event) == play(edit dry, event) and wet.party == dry.party

    // A key that's moved leaves water in one and floor in the other, so they're made twins again.
    wet.dungeon = dry.dungeon.repainted((_, tile) => tile.painted_on(:water))
  }
}

const deep_mix: List<Tile> =
  a_bit_of_everything + List.filled(12, Tile.stairs_down) + List.filled(12, Tile.stairs_up)

// Three random levels. The hidden one has no entrance, and is joined to the others only at A1,
// which on each of them is a closet behind two secret doors.
fn with_hidden_level(seed: Int, hidden: Int) -> Dungeon {
  dungeon = scattered(seed, side, deep_mix, levels: 3)
  dungeon.repainted((cell, tile) => {
    toward = if cell.level < hidden { Tile.stairs_down } else { Tile.stairs_up }
    if (cell.x, cell.y) == (0, 0) and cell.level != hidden { return toward }
    if (cell.x, cell.y) == (0, 0) {
      return if hidden == 0 { :stairs_down } else { :stairs_up }
    }

    if cell.level == hidden {
      return if tile == :entrance or tile.is_stairs() { :floor } else { tile }
    }

    if cell.x + cell.y == 1 { return :secret_door }
    if (cell.x, cell.y) == (2, 2) { :entrance } else { tile }
  })
}

// The party mostly makes for stairs and takes them. The game master may be busy on any level.
fn deep_events(world: Adventure, seed: Int) -> List<Event> {
  var dice = random.new(seed)
  level = world.party.level(world.dungeon)
  cell = Cell { x: dice.below(side), y: dice.below(side), level }
  flights = sheet.cells(level).filter(it => world.dungeon.at(it).is_stairs())
  match dice.below(6) {
    0 => [:tap(cell), :search]
    1 => [:masters_tap(cell.on_level(dice.below(3)))]
    else => [:drag(flights[dice.below(flights.size)]), :take_stairs]
  }
}

test "until its door is found, the players can't tell a secret level from none" (seed: Int) {
  set_time_limit(120s)
  var dice = random.new(~seed)
  hidden = dice.below(3)
  var real = Adventure { dungeon: with_hidden_level(seed, hidden) }
  for level in 0..3 { real.name_level(level, "Name {level}") }
  var plain = copy real
  if hidden == 2 { plain.remove_level() } else { plain.paint(sheet.cells(hidden), :rock) }
  plain.name_level(hidden, "")
  for _ in 0..6 {
    for event in deep_events(real, dice.below(1 << 30)) {
      (told, plain_told) = (play(edit real, event), play(edit plain, event))
      if real.party.found.any(cell => cell.level != hidden and cell.x + cell.y == 1) { return }

      // News of the game master's tap is shown only on the level that was tapped.
      is_private = event is :masters_tap(cell) and cell.level == hidden
      if not is_private { expect told == plain_told }
    }

    expect players_scene(real.dungeon, real.party) == players_scene(plain.dungeon, plain.party)
    expect real.whereabouts() == plain.whereabouts()
    expect handouts.map_so_far(real) == handouts.map_so_far(plain)
  }

  expect handouts.floor_plan(real) == handouts.floor_plan(plain)
}
