// The puzzles that come with the page. Only their slides are written down, and each picture is
// made by playing them. scout/main.stet found the slides.
import ./board { Board, Layout }
import ./puzzle { Puzzle, Recording }
import ./slide { Slide }

pub data Level { title: Text, layout: Layout, scuffs_per_slide: Size, recording: Recording }

// What a level is saved under. So a new title would lose everyone's try, best score and medal.
pub fn Level.name(self) -> Text { @title }

// The slides are played as the page is built, since playing them all takes a browser about a
// second.
pub const puzzles: List<Puzzle> = levels.map(level => level.puzzle())

fn Level.puzzle(self) -> Puzzle {
  Puzzle.record(Board(@layout), @recording) else panic("the level's slides turn no needle")
}

pub const levels: List<Level> = [
  Level {
    title: "First Pass",
    layout: :furrows,
    scuffs_per_slide: 5,
    recording: [Slide { gate: 7, aim: -3, pace: :gentle, spin: :clockwise }],
  },
  Level {
    title: "Millrace",
    layout: :rings,
    scuffs_per_slide: 4,
    recording: [Slide { gate: 6, aim: 3, pace: :gentle, spin: :clockwise }],
  },
  Level {
    title: "Stir the Hive",
    layout: :honeycomb,
    scuffs_per_slide: 3,
    recording: [Slide { gate: 5, aim: -5, pace: :brisk, spin: :counterclockwise }],
  },
  Level {
    title: "Undertow",
    layout: :shoal,
    scuffs_per_slide: 2,
    recording: [Slide { gate: 3, aim: 8, pace: :gentle, spin: :counterclockwise }],
  },
  Level {
    title: "Warp and Weft",
    layout: :basket,
    scuffs_per_slide: 4,
    recording: [
      Slide { gate: 7, aim: -5, pace: :gentle, spin: :counterclockwise },
      Slide { gate: 12, aim: -3, pace: :gentle, spin: :clockwise },
    ],
  },
  Level {
    title: "Second Plowing",
    layout: :furrows,
    scuffs_per_slide: 4,
    recording: [
      Slide { gate: 10, aim: -7, pace: :gentle, spin: :counterclockwise },
      Slide { gate: 11, aim: 2, pace: :gentle, spin: :clockwise },
    ],
  },
  Level {
    title: "Heliotrope",
    layout: :sunflower,
    scuffs_per_slide: 3,
    recording: [
      Slide { gate: 1, aim: -9, pace: :brisk, spin: :clockwise },
      Slide { gate: 3, aim: -4, pace: :gentle, spin: :clockwise },
    ],
  },
  Level {
    title: "Two Comets",
    layout: :rings,
    scuffs_per_slide: 3,
    recording: [
      Slide { gate: 3, aim: -3, pace: :gentle, spin: :counterclockwise },
      Slide { gate: 9, aim: 4, pace: :gentle, spin: :clockwise },
    ],
  },
  Level {
    title: "Swarm",
    layout: :honeycomb,
    scuffs_per_slide: 4,
    recording: [
      Slide { gate: 2, aim: 10, pace: :gentle, spin: :counterclockwise },
      Slide { gate: 9, aim: 5, pace: :brisk, spin: :counterclockwise },
      Slide { gate: 11, aim: 7, pace: :gentle, spin: :clockwise },
    ],
  },
  Level {
    title: "Riptide",
    layout: :shoal,
    scuffs_per_slide: 3,
    recording: [
      Slide { gate: 1, aim: -9, pace: :gentle, spin: :counterclockwise },
      Slide { gate: 8, aim: -4, pace: :brisk, spin: :clockwise },
      Slide { gate: 10, aim: 8, pace: :gentle, spin: :clockwise },
    ],
  },
  Level {
    title: "Cat's Cradle",
    layout: :basket,
    scuffs_per_slide: 3,
    recording: [
      Slide { gate: 2, aim: -7, pace: :brisk, spin: :clockwise },
      Slide { gate: 4, aim: -9, pace: :brisk, spin: :clockwise },
      Slide { gate: 11, aim: -8, pace: :brisk, spin: :counterclockwise },
    ],
  },
  Level {
    title: "Lodestar",
    layout: :sunflower,
    scuffs_per_slide: 2,
    recording: [
      Slide { gate: 3, aim: -3, pace: :gentle, spin: :clockwise },
      Slide { gate: 5, aim: -7, pace: :brisk, spin: :counterclockwise },
      Slide { gate: 1, aim: -8, pace: :brisk, spin: :clockwise },
    ],
  },
]
