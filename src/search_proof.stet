// Why the search finds an accepted account whenever there is one. None of this is built.
part of search

spec fn reaches(layer: [Link], scene: Scene) -> Bool {
  any link in layer { link.to == scene }
}

// The link is an accepted move from a scene of `layer`.
spec fn follows(policy: Policy, step: Step, layer: [Link], link: Link) -> Bool {
  reaches(layer, link.from)
    and moves.fits(policy, step, link.move)
    and link.from.after(policy, step, link.move) == link.to
}

spec fn is_sound(policy: Policy, step: Step, layer: [Link], next: [Link]) -> Bool {
  every link in next { follows(policy, step, layer, link) }
}

// Each accepted move from a scene of `layer` leads to one of `next`.
spec fn is_closed(policy: Policy, step: Step, layer: [Link], next: [Link]) -> Bool {
  every link in layer {
    every move: Move {
      if moves.fits(policy, step, move) and link.to.after(policy, step, move) is some(to) {
        reaches(next, to)
      }
    }
  }
}

// The same for one move, while the next layer is being made.
spec fn covers(
  policy: Policy,
  step: Step,
  layer: [Link],
  move: Move,
  next: Map<Scene, Link>,
) -> Bool {
  every link in layer {
    if link.to.after(policy, step, move) is some(to) { next.has(to) }
  }
}

spec fn is_explored(policy: Policy, steps: [Step], layers: [Layer]) -> Bool {
  1 <= layers.size <= steps.size + 1 and layers[0] == [start] and every at in 0..layers.size - 1 {
    is_sound(policy, steps[at], layers[at], layers[at + 1])
      and is_closed(policy, steps[at], layers[at], layers[at + 1])
  }
}

// There are no more steps, or no accepted move for the next one.
spec fn is_finished(policy: Policy, steps: [Step], layers: [Layer]) -> Bool {
  last = layers.size - 1
  if 0 <= last < steps.size { is_closed(policy, steps[last], layers[last], []) }
}

spec fn is_path(layers: [Layer], path: [Link]) -> Bool {
  path.size == layers.size
    and (every at in 0..path.size { layers[at].has(path[at]) })
    and (every at in 1..path.size { path[at].from == path[at - 1].to })
}

proof fn path_is_accepted(
  policy: Policy,
  steps: [Step],
  layers: [Layer],
  path: [Link],
  account: [Move],
) {
  require is_explored(policy, steps, layers), is_path(layers, path), account.size < path.size
  require every at in 0..account.size { account[at] == path[at + 1].move }
  claim moves.scene_after(policy, steps, account) == path[account.size].to

  if account.size > 0 {
    last = account.size - 1
    path_is_accepted(policy, steps, layers, path, account[..last])
    prove is_sound(policy, steps[last], layers[last], layers[last + 1])
  }
}

proof fn accepted_is_reached(policy: Policy, steps: [Step], layers: [Layer], account: [Move]) {
  require is_explored(policy, steps, layers), is_finished(policy, steps, layers)
  claim if moves.scene_after(policy, steps, account) is some(scene) {
    account.size < layers.size and reaches(layers[account.size], scene)
  }

  if account.size > 0 {
    last = account.size - 1
    accepted_is_reached(policy, steps, layers, account[..last])
  }
}
