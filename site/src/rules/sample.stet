// The adventure that a first visit opens with.
import ./adventure { Adventure }
import ./dungeon { Dungeon }
import ./notes { Note }
import ./sheet { Cell }

const plan = """
  ####################################
  ##.....#######.......#######.....###
  ##.....######.........#####.......##
  ##.....######..#...#..#####.......##
  ##<....+....+.........G..^.......r##
  ##.....######..#...#..#####.......##
  ##.....######.........#####.......##
  ##.....#######.......#######.....###
  ####+############+############S#####
  ####.############.############.#####
  ##......#########.#####....###.#####
  ##......+..^......#####$...+...#####
  ##......#########.#####....#########
  ##......#######...~#################
  ###S##.#######..~~~~..######.......#
  #...##.######..~~==~~..#####.#...#.#
  #$..##.#####..~~====~~..####.......#
  #...##.#####..~======~..J..........#
  ######.#####...~====~~..####.......#
  ######R######..~~==~~..#####.#...#.#
  ###.......####...~~~~.######.......#
  ###.......#####....~~##########+####
  ###.j.....######.g.~~########.....##
  ###.......#########~~########..$..##
  ####################~########.....##
  """

const room_notes: List<Note> = [
  note(3, 3, "Gatehouse", "Wet footprints lead in. None lead out."),
  note(17, 3, "Nave", "The pews face away from the altar."),
  note(30, 3, "Bell chamber", "The key is the clapper of the great bell."),
  note(3, 11, "Refectory", "Six drowned monks are still at supper."),
  note(25, 11, "Reliquary", "The saint's finger points to the nearest liar."),
  note(17, 17, "The Black Mere", "Something large turns over in the deep."),
  note(31, 17, "Crypt", "Every niche is empty but one."),
  note(2, 16, "Cellarer's hoard", "Forty years of the good wine."),
  note(6, 21, "Scriptorium", "The last page of the chronicle is still wet."),
  note(31, 23, "The Abbot's rest", "He has been expecting them."),
]

fn note(x: Int, y: Int, name: Str, text: Str) -> Note { Note { cell: Cell { x, y }, name, text } }

pub fn abbey() -> Adventure {
  dungeon = Dungeon.read(plan) else panic("The sample can't be read.")
  Adventure { title: "The Drowned Abbey", dungeon, notes: room_notes }
}
