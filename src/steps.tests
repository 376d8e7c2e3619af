import ./packs { Packs }
import ./parse
import ./steering { Lineup }
import ./terms { Terms }

// Returns the step that a dog asks for, when its scene is drawn at this scale.
fn step_at(scale: F64) -> F64 {
  scene = parse.scene("""
    A: at 0,0 speed 2 chases B
    B: at {3.0 * scale},{4.0 * scale} speed 5 chases C
    C: at {3.0 * scale},{9.0 * scale} speed 1 heads 0
    D: at {3.0 * scale},0 speed 3 chases A
    """)
  lineup = Lineup.new(scene.runners, Packs.new(4), 0.0)
  longest_step(State.new(Terms.new(scene), scene.runners, lineup), 0)
}

test "steps shrink with the gap" { expect step_at(1.0 / 1024.0) == step_at(1.0) / 1024.0 }
