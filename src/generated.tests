// Scenes that are made from a test's generated parameters, so that one that fails can be shrunk.
import ./parse
import ./scene { Scene }

// A small grid and a few speeds make ties, shared places and head-on meetings common.
pub type Coordinate = Int where -2 <= it <= 2
pub type Speed = Int where 1 <= it <= 3
pub type Other = Int where 1 <= it <= 4
pub data Entry { x: Coordinate, y: Coordinate, speed: Speed, phrase: Phrase, other: Other }

// The star stands for another runner's name.
pub table Phrase | text: Str {
  chase          | "chases *"
  aim            | "chases * aiming 1 ahead"
  follow         | "chases * keeping 1"
  cut_off        | "cuts off *"
  flee           | "flees *"
  avoid          | "flees * keeping 2"
  circle         | "circles 0.5,0"
  head           | "heads 90"
  wait           | "waits"
}

pub fn lines_for(entries: [Entry]) -> List<Text> {
  List.filled_by(entries.size, id => {
    entry = entries[id]
    habit = entry.phrase.text.replace("*", "r{(id + entry.other) % entries.size}")
    "r{id}: at {entry.x},{entry.y} speed {entry.speed} {habit}"
  })
}

// Returns the scene with a time limit, or none if someone starts with no direction to run in.
pub fn runnable(lines: [Text]) -> Scene? {
  parse.scene("until 6\n{lines.join("\n")}") catch mistake {
    expect mistake.message.contains("starts right on its target")
    return none
  }
}
