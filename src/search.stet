// Finds the best account of some steps. After each step it keeps every scene that an account can
// reach, with the cheapest way there, so a later weight can overturn an earlier guess.
import ./moves { Move, Scene }
import ./timeline { Item, Step }
import ./tolerances { Policy }

// The last move of the cheapest way to the scene `to`, and the cost of that whole way.
data Link { from: Scene, move: Move, to: Scene, cost: Int }

// There's a layer for each step. As Maps, those of the largest search wouldn't fit in a request's
// memory.
type Layer = List<Link>

const start = Link { from: Scene {}, move: :pass, to: Scene {}, cost: 0 }

// `moves` explain as many steps from the start as any account does, and lead to `scene`.
pub data Found { moves: List<Move>, scene: Scene }

// Prefers an account that leaves nothing to bag, and then the cheapest. `recent` are the items that
// are recent after the last step.
pub fn best_account(policy: Policy, steps: [Step], recent: [Item]) -> Found {
  layers = explore(policy, steps)
  explained = layers.size - 1
  scene = best_scene(layers[explained], recent_after(steps, explained, recent))
  Found { moves: trace_back(layers, scene), scene }
}

// The items that are recent after the first `count` steps.
pub fn recent_after(steps: [Step], count: Size, at_end: [Item]) -> [Item] {
  if count < steps.size { steps[count].recent } else { at_end }
}

// Returns the scenes at the start and after each step, stopping at a step that nothing explains.
fn explore(policy: Policy, steps: [Step]) -> List<Layer> {
  var layers: List<Layer> = [[start]]
  for at, step in steps {
    next = advance(policy, step, layers[at])
    if next.is_empty() { break }
    layers.push(next)
  }

  layers
}

fn advance(policy: Policy, step: Step, layer: [Link]) -> Layer {
  var next = Map<Scene, Link>()
  for move in moves.fitting(policy, step) {
    move_cost = moves.cost(policy, step, move)
    for link in layer {
      to = link.to.after(policy, step, move) else continue
      cost = link.cost + move_cost
      if next.get(to) is some(known) and known.cost <= cost { continue }
      next[to] = Link { from: link.to, move, to, cost }
    }
  }

  next.values()
}

fn best_scene(layer: [Link], recent: [Item]) -> Scene {
  complete = layer.filter(link => link.to.is_complete(recent))
  candidates = if complete.is_empty() { layer } else { complete[..] }
  best = candidates.min_by(link => (link.cost, link.to.unbagged)) else panic("no layer is empty")
  best.to
}

fn trace_back(layers: [Layer], last: Scene) -> List<Move> {
  var account = List<Move>.filled(layers.size - 1, :pass), scene = last
  for at in reverse 0..account.size {
    link = layers[at + 1].first_where(each => each.to == scene) else panic("a link leads here")
    account[at] = link.move
    scene = link.from
  }

  account
}
