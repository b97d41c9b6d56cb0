// The colored silk that lies under each dragon's gold. It's only decoration.
import ./dragons { Dragon }
import ./layout { Point }

pub type Tone = shade | wing | fold | belly | horn

pub data Patch { tone: Tone, points: Text }

pub fn eye(dragon: Dragon) -> Point {
  match dragon {
    :hatchling => Point { x: 2.3, y: 1.85 }
    :serpent => Point { x: 2.5, y: 1.85 }
    :elder => Point { x: 6.3, y: 4.35 }
    :wyvern => Point { x: 2.4, y: 5.2 }
    :firedrake => Point { x: 3.4, y: 2.3 }
  }
}

// These are laid in order, over the color of the body.
pub fn patches(dragon: Dragon) -> List<Patch> {
  match dragon {
    :hatchling => [
      Patch { tone: :shade, points: "2,3 4,2 4,4" },
      Patch { tone: :shade, points: "3.4,6 5,5 6,6 6,8" },
      Patch { tone: :wing, points: "4,4 5,2 8,1 7,3 8,4 5,5" },
      Patch { tone: :fold, points: "5,2 7,3 8,4" },
      Patch { tone: :fold, points: "4,4 5,2 5,5" },
      Patch { tone: :belly, points: "2,3 2.5,5.8 4.2,8 3,8 1,6" },
      Patch { tone: :horn, points: "3.2,0.6 5,0 4.25,1.5" },
    ]
    :serpent => [
      Patch { tone: :shade, points: "2,3 4,2 3,4" },
      Patch { tone: :shade, points: "4,7 7,7 5,10" },
      Patch { tone: :shade, points: "8,4 9,7 8,9 7,7" },
      Patch { tone: :shade, points: "9,7 10,5 11,5 10,9" },
      Patch { tone: :wing, points: "10,5 9,3 11,1 11,5" },
      Patch { tone: :fold, points: "10,5 11,1 11,5" },
      Patch { tone: :wing, points: "3,4 1,5 2,3" },
      Patch { tone: :belly, points: "3,4 2.2,7 3,9 5,10 2,10 1,7" },
      Patch { tone: :horn, points: "3.2,0.6 5,0 4.25,1.5" },
    ]
    :elder => [
      Patch { tone: :shade, points: "5,6 8,5 8,7 7,8 5,8 2,9 1,8" },
      Patch { tone: :shade, points: "7,9 8,7 10,7 12,9" },
      Patch { tone: :horn, points: "5.8,2.2 7,1 10,0 8,3" },
      Patch { tone: :wing, points: "8,3 12,2 10,5 12,6 10,7 8,7 8,5" },
      Patch { tone: :fold, points: "8,5 12,2 10,5" },
      Patch { tone: :fold, points: "8,5 12,6 10,7" },
      Patch { tone: :belly, points: "7,9 8,11 8.4,12 7,12" },
      Patch { tone: :horn, points: "0.67,6 2,6 1,7" },
    ]
    :wyvern => [
      Patch { tone: :shade, points: "2,7 4,5 5,8" },
      Patch { tone: :shade, points: "5,11 6,9.4 7,11 7,13 4,13" },
      Patch { tone: :shade, points: "8,9 10,11 10,13" },
      Patch { tone: :wing, points: "5,8 6,5 5,2 8,0 12,1 10,3 12,5 9,5 10,7 8,9" },
      Patch { tone: :fold, points: "5,2 12,1 10,3" },
      Patch { tone: :fold, points: "5,2 12,5 9,5" },
      Patch { tone: :fold, points: "6,5 8,9 5,8" },
      Patch { tone: :wing, points: "12,10 11,9 13,7 13,11" },
      Patch { tone: :belly, points: "2,7 4,9.2 5.5,10.2 5,11 3,10" },
      Patch { tone: :horn, points: "3.2,3.6 5,3 4.25,4.5" },
    ]
    :firedrake => [
      Patch { tone: :shade, points: "2,4 5,2 4,4 1,5" },
      Patch { tone: :shade, points: "4,4 6,4 5,6" },
      Patch { tone: :shade, points: "6,11 7.5,9.6 9,12 9,14 6,14 7,13" },
      Patch { tone: :shade, points: "3,10 4,11 3,13 0,13 2,12" },
      Patch { tone: :shade, points: "9,9 11,11 12,13" },
      Patch { tone: :wing, points: "6,8 8,5 7,2 10,0 14,0 12,2 14,5 11,5 12,8 10,7 9,9" },
      Patch { tone: :fold, points: "7,2 14,0 12,2" },
      Patch { tone: :fold, points: "7,2 14,5 11,5" },
      Patch { tone: :fold, points: "8,5 10,7 9,9" },
      Patch { tone: :wing, points: "13,11 12,10 14,7 14,11" },
      Patch { tone: :belly, points: "4,4 3.6,8 4.6,9.8 6,11 4,11 3,10 2,8" },
      Patch { tone: :horn, points: "4.2,0.7 7,0 5.5,1.5" },
    ]
  }
}
