// Rule 19 in NOTES.md. The marks are read back from the picture.
import ./chase
import ./parse
import ./picture
import ./viewer { Paper }

// Returns the words of each mark in a scene's picture, and expects it to lie wholly on the plot.
fn marks_of(text: Str) -> List<Text> {
  scene = parse.scene(text)
  svg = viewer.open(picture.draw(scene, chase.run(scene, 2_000_000), none))
  Paper { low, high, .. } = Paper.of(svg)
  svg.group("labels").children.filter(part => part.tag.get("class") == "mark").map(mark => {
    box = mark.all("rect")[0]
    for corner in [box.point("x", "y"), box.point("x", "y") + box.point("width", "height")] {
      expect low.x <= corner.x <= high.x and low.y <= corner.y <= high.y
    }

    mark.all("text")[0].words
  })
}

test "a class of 30 that runs to two posts has two short marks" {
  var text = "East: at 10,0 waits\nWest: at -10,0 waits\n"
  for pupil in 1..=30 {
    text.add(
      "P{pupil}: at 0,{pupil} speed 1 chases {if pupil % 2 == 0 { "East" } else { "West" }}\n"
    )
  }

  expect marks_of(text) == ["1, 3, 5, 7, 9 +10 more", "2, 4, 6, 8, 10 +10 more"]
}
