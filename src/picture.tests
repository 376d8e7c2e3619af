import ./parse

fn picture_of(text: Str) -> Text {
  scene = parse.scene(text)
  draw(scene, chase.run(scene, 100_000))
}

// Returns the words that a piece of SVG shows.
fn words_in(markup: Str) -> Text {
  markup.split('<')
    .filter_map(piece => piece.cut('>').1)
    .flat_map(text => text.words().list())
    .join(" ")
}

const relay = """
  A: at -20,0 speed 3 chases C
  B: at 0,0 speed 3 chases C
  C: at 2,0 speed 1 heads 0
  """

test "lists the runners, every catch and the ending" {
  words = words_in(picture_of(relay))
  expect words.contains("Runners A chases C at speed 3 B chases C at speed 3 C heads 0° at speed 1")
  expect words.ends_with(
    "Catches # Time Place Caught By "
      + "1 1 (3, 0) C B C&#39;s pack of 2 heads 0° at speed 1; A switches to it "
      + "2 11 (13, 0) B in C&#39;s pack A C&#39;s pack of 3 heads 0° at speed 1 "
      + "Nobody is left to catch at time 11."
  )
}

test "a scene in which nothing happens still makes a picture" {
  picture = picture_of(each("A: at 0,0 waits", "A: at 0,0 waits\nB: at 0,0 speed 1 chases A"))
  expect words_in(picture).ends_with("Everyone is at rest at time 0.")
  expect not picture.lower_ascii().contains("nan") and not picture.contains("inf")
}
