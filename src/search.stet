// Finds the best account of some steps. After each step it keeps every scene that an account can
// reach, with the cheapest way there, so a later weight can overturn an earlier guess.
import ./moves { Move, Scene }
import ./timeline { Item, Step }
import ./tolerances { Policy }

// The last move of the cheapest way to a scene, and the cost of that whole way.
data Link { from: Scene, move: Move, cost: Int }

type Layer = Map<Scene, Link>

// `moves` explain as many steps from the start as any account does, and lead to `scene`.
pub data Found { moves: List<Move>, scene: Scene }

// Prefers an account that leaves nothing to bag, and then the cheapest. `recent` are the items that
// are recent after the last step.
pub fn best_account(policy: Policy, steps: [Step], recent: [Item]) -> Found {
  layers = explore(policy, steps)
  explained = layers.size - 1
  scene = best_scene(layers[explained], recent_after(steps, explained, recent))
  Found { moves: trace_back(layers, scene), scene }
}

// The items that are recent after the first `count` steps.
pub fn recent_after(steps: [Step], count: Size, at_end: [Item]) -> [Item] {
  if count < steps.size { steps[count].recent } else { at_end }
}

// Returns the scenes at the start and after each step, stopping at a step that nothing explains.
fn explore(policy: Policy, steps: [Step]) -> List<Layer> {
  var layers: List<Layer> = [
    Map.of_pairs([(Scene {}, Link { from: Scene {}, move: :pass, cost: 0 })]),
  ]
  for at, step in steps {
    next = advance(policy, step, layers[at])
    if next.is_empty() { break }
    layers.push(next)
  }

  layers
}

fn advance(policy: Policy, step: Step, layer: Layer) -> Layer {
  var next = Layer()
  for move in moves.fitting(policy, step) {
    move_cost = moves.cost(policy, step, move)
    for from, link in layer {
      to = from.after(policy, step, move) else continue
      cost = link.cost + move_cost
      if next.get(to) is some(known) and known.cost <= cost { continue }
      next[to] = Link { from, move, cost }
    }
  }

  next
}

fn best_scene(layer: Layer, recent: [Item]) -> Scene {
  scenes = layer.keys()
  complete = scenes.filter(scene => scene.is_complete(recent))
  candidates = if complete.is_empty() { scenes } else { complete }
  candidates.min_by(scene => (layer[scene].cost, scene.unbagged)) else panic("no layer is empty")
}

fn trace_back(layers: [Layer], last: Scene) -> List<Move> {
  var account = List<Move>.filled(layers.size - 1, :pass), scene = last
  for at in reverse 0..account.size {
    link = layers[at + 1][scene]
    account[at] = link.move
    scene = link.from
  }

  account
}
