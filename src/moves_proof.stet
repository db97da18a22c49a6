// Why a move is allowed just when src/accepted.stet allows the entry that tells of it. A move and a
// scene know items by their ages, and an entry knows them by their scans. None of this is built.
part of moves

pub spec fn Move.items(self) -> Ages {
  match self {
    :add(addition) => addition.items
    :take_out(item) => item
    :pass | :add_my_bags | :lift_bag | :remove_voided => 0
  }
}

pub spec fn are_below(ages: Ages, count: Int) -> Bool {
  every age in 0..8 {
    if includes(ages, age) { age < count }
  }
}

pub spec fn are_items_of(ages: Ages, entry: Entry, recent: [Item]) -> Bool {
  every age, item in recent { includes(ages, age) == accepted.names(entry, item.event) }
}

pub spec fn are_drops_of(ages: Ages, entry: Entry, drops: [EarlierDrop]) -> Bool {
  every age, drop in drops { includes(ages, age) == entry.put_back.has(drop.event) }
}

// The move is of the right kind for this change in weight, and has only ages that exist.
pub spec fn is_well_formed(step: Step, move: Move) -> Bool {
  are_below(move.items(), step.recent.size) and match (step.what, move) {
    (:rise(rise), :add(addition)) => are_below(addition.put_back, rise.drops.size)
    (:drop(_), :take_out(item)) => item != 0
    (:my_bags(_), :add_my_bags) | (:drop(_), :lift_bag) => true
    (:drop(drop), :remove_voided) => drop.voided is not none
    else => false
  }
}

// The entry and the move have the same things going on or coming off at this step.
pub spec fn tells_of(entry: Entry, step: Step, move: Move) -> Bool {
  entry.event == step.event
    and step.what.change() == entry.grams
    and accepted.is_removal(entry) == (move is :remove_voided)
    and match (step.what, move) {
      (_, :add_my_bags) => entry.own_bag and entry.items.size == 0 and entry.put_back.size == 0
      (:drop(drop), :remove_voided) => drop.voided is some(item)
        and accepted.names_only(entry, item)
        and not entry.own_bag
        and entry.put_back.size == 0
      else => has_things_of(entry, step, move)
    }
}

spec fn has_things_of(entry: Entry, step: Step, move: Move) -> Bool {
  accepted.lists_some_items(entry, step.recent)
    and are_items_of(move.items(), entry, step.recent)
    and if (step.what, move) is (:rise(rise), :add(addition)) {
      entry.own_bag == addition.has_own_bag
        and accepted.lists_some_drops(entry, rise.drops)
        and are_drops_of(addition.put_back, entry, rise.drops)
    } else {
      not entry.own_bag and entry.put_back.size == 0
    }
}

pub spec fn has_explanations_of(entry: Entry, step: Step, move: Move) -> Bool {
  every each: Explanation { entry.explanations.has(each) == relies_on(step, move, each) }
}

// The scene has what the account leaves off the scale, after these events.
pub spec fn Scene.sums_up(
  self,
  account: [Entry],
  events: [Event],
  policy: Policy,
  catalog: Catalog,
) -> Bool {
  voided = accepted.voided_drops(account, events, policy, catalog)
  are_unbagged(@unbagged, account, reported.recent_scans(events, policy, catalog))
    and are_out(@lifted, account, voided, reported.recent_drops(events, policy))
    and @own_bags == accepted.own_bags(account, events, policy)
    and (@removal is :ruled_out) == (accepted.removable(account, events, policy, catalog) is none)
    and (@removal is :due) == accepted.must_remove(account, events, policy, catalog)
    and @own_bags <= policy.limits.own_bags
    and every scan: Int {
      if accepted.is_bagged(account, scan) { scan < events.size }
    }
}

spec fn are_unbagged(ages: Ages, account: [Entry], recent: [Item]) -> Bool {
  every age, item in recent {
    if item.status is not :voided {
      includes(ages, age) == not accepted.is_bagged(account, item.event)
    }
  }
}

spec fn are_out(ages: Ages, account: [Entry], voided: [Size], drops: [EarlierDrop]) -> Bool {
  every age, drop in drops {
    includes(ages, age) == accepted.can_come_back(account, voided, drop.event)
  }
}

proof fn as_sets(a: Ages, b: Ages) {
  claim every age in 0..8 {
    includes(a & ~b, age) == (includes(a, age) and not includes(b, age))
  }

  claim every age in 0..8 {
    includes(a | b, age) == (includes(a, age) or includes(b, age))
  }

  claim (b & ~a == 0) == every age in 0..8 { includes(a, age) or not includes(b, age) }
  claim (b & a == 0) == every age in 0..8 { not (includes(a, age) and includes(b, age)) }
}

proof fn as_set(ages: Ages, count: Int) {
  require 0 <= count <= 8
  claim (ages <= all_ages(count)) == are_below(ages, count)
  claim (ages != 0) == any age in 0..8 { includes(ages, age) }
  claim (ages.count_ones() > 1) == has_several(ages)
}

spec fn has_several(ages: Ages) -> Bool {
  any older in 0..8 {
    any newer in 0..8 {
      newer < older and includes(ages, older) and includes(ages, newer)
    }
  }
}

proof fn same_number(ages: Ages, entry: Entry, step: Step) {
  require step.is_latest_first(), accepted.lists_some_items(entry, step.recent)
  require are_below(ages, step.recent.size), are_items_of(ages, entry, step.recent)
  claim has_several(ages) == (entry.items.size > 1)
}

proof fn same_weights(ages: Ages, entry: Entry, recent: RecentItems) {
  require are_items_of(ages, entry, recent)
  claim span_of(ages, recent).low == accepted.least_grams(entry, recent)
  claim span_of(ages, recent).high == accepted.most_grams(entry, recent)
  claim count_due(ages, recent) == accepted.count_together(entry, recent)
  claim has_voided(ages, recent) == not accepted.names_none_voided(entry, recent)
}

pub proof fn if_it_fits(policy: Policy, step: Step, move: Move) {
  require step.what.change() is not none, fits(policy, step, move)
  claim is_well_formed(step, move)
}

proof fn rise_fits(policy: Policy, step: Step, rise: Rise, addition: Addition, entry: Entry) {
  spec move = Move.add(addition)

  require step.what == :rise(rise), is_well_formed(step, move), tells_of(entry, step, move)

  claim (fits(policy, step, move) and has_explanations_of(entry, step, move))
    == (accepted.matches_rise(entry, step.recent, rise.drops, rise.is_late_for_bags, policy)
      and accepted.names_none_voided(entry, step.recent)
      and every used in entry.explanations { policy.accepts.has(used) })

  same_weights(addition.items, entry, step.recent)
  as_set(addition.items, step.recent.size)
  as_set(addition.put_back, rise.drops.size)
  prove (addition.put_back != 0) == (entry.put_back.size > 0)
}

proof fn drop_fits(policy: Policy, step: Step, move: Move, entry: Entry) {
  require step.what is :drop(_), is_well_formed(step, move), tells_of(entry, step, move)
  require step.is_latest_first(), move is not :remove_voided
  claim (fits(policy, step, move) and has_explanations_of(entry, step, move))
    == (accepted.matches_drop(entry, step.recent, policy)
      and accepted.names_none_voided(entry, step.recent)
      and every used in entry.explanations { policy.accepts.has(used) })
  claim (move is :lift_bag) == (entry.items.size == 0)

  same_weights(move.items(), entry, step.recent)
  as_set(move.items(), step.recent.size)
  prove (move.items() != 0) == (entry.items.size > 0)
  same_number(move.items(), entry, step)
}

proof fn after_rise(
  scene: Scene,
  policy: Policy,
  step: Step,
  rise: Rise,
  addition: Addition,
  account: [Entry],
  voided: [Size],
  entry: Entry,
) {
  spec before = but_last(account)

  require account.last() == entry, step.what == :rise(rise)
  require is_well_formed(step, :add(addition)), tells_of(entry, step, :add(addition))
  require are_unbagged(scene.unbagged, before, step.recent),
    are_out(scene.lifted, before, voided, rise.drops)
  require every drop in rise.drops { drop.event < step.event }

  spec after = scene.after_addition(policy, addition)
  claim if accepted.names_none_voided(entry, step.recent) {
    (after is not none)
      == (scene.removal is not :due
        and accepted.can_go_on(entry, before, voided, scene.own_bags, policy))
  }

  claim if after is some(next) {
    are_unbagged(next.unbagged, account, step.recent)
      and are_out(next.lifted, account, voided, rise.drops)
  }
}

proof fn drops_age(scene: Scene, policy: Policy, latest: Ages) {
  require latest <= 1
  claim every age in 0..policy.limits.recent_drops {
    includes(scene.lifted_after_drop(policy, latest), age)
      == if age == 0 { latest == 1 } else { includes(scene.lifted, age - 1) }
  }
}

proof fn same_due(ages: Ages, account: [Entry], recent: RecentItems, policy: Policy) {
  require are_unbagged(ages, account, recent)
  claim most_due(ages, recent, policy) == accepted.most_still_due(account, recent, policy)
}

proof fn same_load(
  scene: Scene,
  recent: RecentItems,
  spare_grams: Int,
  account: [Entry],
  events: [Event],
  policy: Policy,
  catalog: Catalog,
) {
  require scene.sums_up(account, events, policy, catalog)
  require recent == reported.recent_scans(events, policy, catalog)
  require spare_grams
    == reported.heaviest_load(events, policy, catalog) - reported.level(events, policy)
  claim (scene.if_heavy_enough(policy, recent, spare_grams) is not none)
    == accepted.is_heavy_enough(account, events, policy, catalog)

  same_due(scene.unbagged, account, recent, policy)
}

// The last event is a change in weight, and `entry` is the account's entry for it.
pub spec fn is_last_change(
  scene: Scene,
  step: Step,
  move: Move,
  entry: Entry,
  account: [Entry],
  events: [Event],
  policy: Policy,
  catalog: Catalog,
) -> Bool {
  account.last() == entry
    and scene.sums_up(but_last(account), but_last(events), policy, catalog)
    and step.is_for_last_of(events, policy, catalog)
    and is_well_formed(step, move)
    and tells_of(entry, step, move)
}

pub proof fn one_change(
  scene: Scene,
  step: Step,
  move: Move,
  entry: Entry,
  account: [Entry],
  events: [Event],
  policy: Policy,
  catalog: Catalog,
) {
  require is_last_change(scene, step, move, entry, account, events, policy, catalog)

  spec after = scene.after(policy, step, move)
  claim (accepted.explains(entry, but_last(account), events, policy, catalog)
      and accepted.is_heavy_enough(account, events, policy, catalog))
    == (fits(policy, step, move) and has_explanations_of(entry, step, move) and after is not none)
  claim if after is some(next) { next.sums_up(account, events, policy, catalog) }

  prove step.recent == reported.recent_scans(events, policy, catalog)
  voided = accepted.voided_drops(account, events, policy, catalog)
  prove voided == accepted.voided_drops(but_last(account), but_last(events), policy, catalog)
  if (step.what, move) is (:rise(rise), :add(addition)) {
    prove rise.drops == reported.recent_drops(but_last(events), policy)
    rise_fits(policy, step, rise, addition, entry)
    after_rise(scene, policy, step, rise, addition, account, voided, entry)
    if scene.after_addition(policy, addition) is some(next) {
      prove next.sums_up(account, events, policy, catalog)
      same_load(next, step.recent, rise.spare_grams, account, events, policy, catalog)
    }
  } else if step.what is :my_bags(rise) {
    next = Scene { ..scene, removal: :ruled_out }
    prove next.sums_up(account, events, policy, catalog)
    same_load(next, step.recent, rise.spare_grams, account, events, policy, catalog)
  } else if step.what is :drop(drop) {
    drops_age(scene, policy, if move is :lift_bag { 1 } else { 0 })
    if move is :remove_voided {
      prove if entry.explanations.size > 0 { entry.explanations.has(entry.explanations[0]) }
      prove has_explanations_of(entry, step, move) == accepted.is_removal(entry)
    } else {
      drop_fits(policy, step, move, entry)
      as_sets(scene.unbagged, move.items())
      prove if accepted.names_none_voided(entry, step.recent) {
        (move.items() & scene.unbagged == 0)
          == every item in entry.items { accepted.is_bagged(but_last(account), item.event) }
      }
    }

    if scene.after_removal(policy, move) is some(next) {
      prove next.sums_up(account, events, policy, catalog)
      same_load(next, step.recent, drop.spare_grams, account, events, policy, catalog)
    }
  }
}

pub proof fn one_scan(
  scene: Scene,
  step: Step,
  account: [Entry],
  events: [Event],
  policy: Policy,
  catalog: Catalog,
) {
  require scene.sums_up(account, but_last(events), policy, catalog)
  require events.last() is some(:scan(_)), step.is_for_last_of(events, policy, catalog)

  spec after = scene.after(policy, step, :pass)
  claim accepted.may_scan_or_pay(account, events, policy, catalog)
    == (fits(policy, step, :pass) and after is not none)
  claim if after is some(next) { next.sums_up(account, events, policy, catalog) }
}

pub proof fn one_void(
  scene: Scene,
  step: Step,
  account: [Entry],
  events: [Event],
  policy: Policy,
  catalog: Catalog,
) {
  require scene.sums_up(account, but_last(events), policy, catalog)
  require events.last() is some(:void(_)), step.is_for_last_of(events, policy, catalog)

  spec after = scene.after(policy, step, :pass)
  claim accepted.may_void(account, events, policy, catalog)
    == (fits(policy, step, :pass) and after is not none)
  claim if after is some(next) { next.sums_up(account, events, policy, catalog) }

  if step.what is :void(void) and void.item is some(item) {
    prove reported.recent_drops(events, policy) == reported.recent_drops(but_last(events), policy)
    prove are_unbagged(scene.unbagged, account, void.recent)
    prove scene.has_off_scale(item, void.recent)
      == accepted.is_off_scale(item, account, events, policy, catalog)
    place = accepted.place_at_void(account, events, policy, catalog)
    staying_out: Ages = match place {
      some(:lifted) => 1
      some(:missing) => drops_of_at_least(item.product.min_grams - policy.noise_grams, void.drops)
      else => 0
    }

    as_sets(scene.lifted, staying_out)

    // This is the next scene, if the whole scale fits.
    awaited: Removal = if item.product.exempt { :optional } else { :due }
    next = Scene {
      ..scene,
      lifted: scene.lifted & ~staying_out,
      removal: if place == :on_scale { awaited } else { :ruled_out },
    }

    voided = accepted.voided_drops(account, events, policy, catalog)
    prove are_out(next.lifted, account, voided, reported.recent_drops(events, policy))
    prove next.sums_up(account, events, policy, catalog)
    same_load(next, void.recent, void.spare_grams, account, events, policy, catalog)
    prove if scene.removal is not :due {
      after
        == if place == :on_scale {
          some(next)
        } else {
          next.if_heavy_enough(policy, void.recent, void.spare_grams)
        }
    }
  }
}

// Any other event but a visit leaves the scene as it was.
pub proof fn no_change(
  scene: Scene,
  account: [Entry],
  events: [Event],
  policy: Policy,
  catalog: Catalog,
) {
  require scene.sums_up(account, but_last(events), policy, catalog)
  require events.last() is some(:reading(_) | :pay | :my_bags | :skip(_))
  require reported.change(events, policy) == 0
  claim scene.sums_up(account, events, policy, catalog)
}

pub proof fn when_complete(
  scene: Scene,
  account: [Entry],
  events: [Event],
  policy: Policy,
  catalog: Catalog,
) {
  require scene.sums_up(account, events, policy, catalog)

  spec recent = reported.recent_scans(events, policy, catalog)
  claim scene.is_all_bagged(recent) == accepted.is_all_bagged(account, recent)
  claim scene.is_complete(recent) == accepted.is_complete(account, events, policy, catalog)
}
