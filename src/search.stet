// Finds the best account of some steps. After each step it keeps every scene that an account can
// reach, with the cheapest way there, so a later weight can overturn an earlier guess.
part search_proof

import ./moves { Move, Scene }
import ./timeline { Item, Step }
import ./tolerances { Policy }

// The last move of the cheapest way to the scene `to`, and the cost of that whole way.
data Link { from: Scene, move: Move, to: Scene, cost: Int }

// There's a layer for each step. As Maps, those of the largest search wouldn't fit in a request's
// memory.
type Layer = List<Link>

const start = Link { from: Scene {}, move: :pass, to: Scene {}, cost: 0 }

// `moves` explain as many steps from the start as any account does, and lead to `scene`.
pub data Found { moves: List<Move>, scene: Scene }

// Prefers an account that leaves nothing to remove, then one that leaves nothing to bag, and then
// the cheapest. `recent` are the items that are recent after the last step.
pub fn best_account(policy: Policy, steps: [Step], recent: [Item]) -> Found {
  claim moves.scene_after(policy, steps, result.moves) == result.scene

  // No accepted account gets further, or finishes the bagging where this one doesn't.
  claim every other: List<Move> {
    if moves.scene_after(policy, steps, other) is some(scene) {
      other.size <= result.moves.size
        and if other.size == steps.size and scene.is_complete(recent) {
          result.scene.is_complete(recent)
        }
    }
  }

  layers = explore(policy, steps)
  explained = layers.size - 1
  scene = best_scene(layers[explained], recent_after(steps, explained, recent))
  path = trace_back(layers, scene)
  account = path[1..].map(link => link.move)
  proof path_is_accepted(policy, steps, layers, path, account)
  prove every other: List<Move> {
    if moves.scene_after(policy, steps, other) is some(reached) {
      other.size < layers.size and reaches(layers[other.size], reached)
    }
  } by {
    accepted_is_reached(policy, steps, layers, other)
  }

  Found { moves: account, scene }
}

// A search that takes a timeline's steps as they come, and only finds out whether any account gets
// past them. So it keeps just the last layer.
pub type Progress { layer: Layer, steps_done: Size }

pub fn Progress.new() -> Progress { Progress { layer: [start], steps_done: 0 } }
pub fn Progress.is_stuck(self) -> Bool { @layer.is_empty() }

// `steps` begins with those that it has been given before.
pub fn Progress.catch_up(edit self, policy: Policy, steps: [Step]) {
  while @steps_done < steps.size and not @is_stuck() {
    @layer = advance(policy, steps[@steps_done], @layer)
    @steps_done += 1
  }
}

// The items that are recent after the first `count` steps.
pub fn recent_after(steps: [Step], count: Size, at_end: [Item]) -> [Item] {
  if count < steps.size { steps[count].recent } else { at_end }
}

// Returns the scenes at the start and after each step, stopping at a step that nothing explains.
fn explore(policy: Policy, steps: [Step]) -> List<Layer> {
  claim is_explored(policy, steps, result) and is_finished(policy, steps, result)

  var layers: List<Layer> = [[start]]
  for at, step in steps {
    next = advance(policy, step, layers[at])
    if next.is_empty() { break }
    layers.push(next)
  }

  layers
}

fn advance(policy: Policy, step: Step, layer: [Link]) -> Layer {
  claim is_sound(policy, step, layer, result)
  claim is_closed(policy, step, layer, result)

  fitting = moves.fitting(policy, step)
  var next = Map<Scene, Link>()
  for tried, move in fitting {
    invariant every done in fitting[..tried] { covers(policy, step, layer, done, next) }

    move_cost = moves.cost(policy, step, move)
    for at, link in layer {
      invariant every to, each in next { each.to == to and follows(policy, step, layer, each) }

      // A dearer way to a scene is dropped, but the scene never is.
      invariant covers(policy, step, layer[..at], move, next)

      to = link.to.after(policy, step, move) else continue
      cost = link.cost + move_cost
      if next.get(to) is some(known) and known.cost <= cost { continue }
      next[to] = Link { from: link.to, move, to, cost }
    }
  }

  prove every to, _ in next { reaches(next.values(), to) }
  next.values()
}

fn best_scene(layer: [Link], recent: [Item]) -> Scene {
  claim reaches(layer, result)
  claim every link in layer {
    if link.to.is_complete(recent) { result.is_complete(recent) }
  }

  removed = preferring(layer, scene => scene.removal is not :due)
  bagged = preferring(removed, scene => scene.is_all_bagged(recent))
  best = bagged.min_by(link => (link.cost, link.to.unbagged)) else panic("no layer is empty")
  best.to
}

// Returns the links to the scenes that are wanted, or all of them if there are none.
inline fn preferring(links: [Link], is_wanted: fn(Scene) -> Bool) -> List<Link> {
  wanted = links.filter(link => is_wanted(link.to))
  if wanted.is_empty() { links } else { wanted }
}

// Returns the links that lead to the scene `last`, one from each layer.
fn trace_back(layers: [Layer], last: Scene) -> List<Link> {
  require layers.size > 0
  claim is_path(layers, result) and result[result.size - 1].to == last

  var path = List.filled(layers.size, start), scene = last
  for at in reverse 0..layers.size {
    invariant if at == path.size {
      scene == last
    } else {
      scene == path[at].from and path[path.size - 1].to == last
    }

    path[at] = layers[at].first_where(link => link.to == scene) else panic("a link leads here")
    scene = path[at].from
  }

  path
}
