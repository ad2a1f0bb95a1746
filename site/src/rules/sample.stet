// The dungeon that a first visit opens with.
import ./dungeon { Dungeon }

const plan = """
  ####################################
  ##.....#######.......#######.....###
  ##.....######.........#####.......##
  ##.....######..#...#..#####.......##
  ##<....+....+.........G..^.......r##
  ##.....######..#...#..#####.......##
  ##.....######.........#####.......##
  ##.....#######.......#######.....###
  ####+############+############S#####
  ####.############.############.#####
  ##......#########.#####....###.#####
  ##......+..^......#####$...+...#####
  ##......#########.#####....#########
  ##......#######...~#################
  ###S##.#######..~~~~..######.......#
  #...##.######..~~==~~..#####.#...#.#
  #$..##.#####..~~====~~..####.......#
  #...##.#####..~======~..J..........#
  ######.#####...~====~~..####.......#
  ######R######..~~==~~..#####.#...#.#
  ###.......####...~~~~.######.......#
  ###.......#####....~~##########+####
  ###.j.....######.g.~~########.....##
  ###.......#########~~########..$..##
  ####################~########.....##
  """

pub fn dungeon() -> Dungeon { Dungeon.read(plan) else panic("The sample can't be read.") }
