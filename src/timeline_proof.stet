// Why a timeline has just the steps that its events call for. None of this is built.
part of timeline

pub spec fn names_a_product(events: [Event]) -> Bool {
  events.last() is some(:scan(_) | :void(_) | :skip(_))
}

// Whether the last event is a scan, a void, a skip or a change in weight.
pub spec fn has_own_step(events: [Event], policy: Policy) -> Bool {
  names_a_product(events) or reported.change(events, policy) != 0
}

// There's a step for each scan, void, skip, change and payment since an attendant's visit.
pub spec fn step_count(events: [Event], policy: Policy) -> Int {
  claim result >= 0

  if events.last() is none | some(:cleared(_)) { return 0 }
  step_count(but_last(events), policy)
    + (if has_own_step(events, policy) { 1 } else { 0 })
    + (if reported.pays_now(events) { 1 } else { 0 })
}

// Where the last event's own step is. A payment that was waiting comes before a drop.
pub spec fn own_step_at(events: [Event], policy: Policy) -> Int {
  is_second = reported.pays_now(events) and reported.change(events, policy) < 0
  step_count(but_last(events), policy) + if is_second { 1 } else { 0 }
}

// Where its payment is, which comes after a rise.
pub spec fn pay_step_at(events: [Event], policy: Policy) -> Int {
  step_count(but_last(events), policy) + if reported.change(events, policy) > 0 { 1 } else { 0 }
}

// Whether `steps` begins with the steps of these events.
pub spec fn has_steps_of(steps: [Step], events: [Event], policy: Policy, catalog: Catalog) -> Bool {
  if events.last() is none | some(:cleared(_)) { return true }
  earlier = but_last(events)
  recent = reported.recent_scans(earlier, policy, catalog)
  has_steps_of(steps, earlier, policy, catalog)
    and (if has_own_step(events, policy) {
      steps.get(own_step_at(events, policy)) is some(step)
        and step.is_for_last_of(events, policy, catalog)
    })
    and (if reported.pays_now(events) {
      steps.get(pay_step_at(events, policy)) is some(step)
        and (if reported.pays_early(events, policy) {
          step.what is :early_pay
        } else {
          step.what is :pay
        })
        and step.recent == recent
    })
}

pub spec fn Step.is_for_last_of(self, events: [Event], policy: Policy, catalog: Catalog) -> Bool {
  if @event != events.size - 1 { return false }
  if @recent != reported.recent_scans(but_last(events), policy, catalog) { return false }
  spare_grams = reported.heaviest_load(events, policy, catalog) - reported.level(events, policy)
  match @what {
    :scan => events.last() is some(:scan(scan)) and catalog.has(scan.product)
    :unknown_scan => events.last() is some(:scan(scan)) and not catalog.has(scan.product)
    :rise(rise) | :my_bags(rise) => rise.grams == reported.change(events, policy)
      and (@what is :my_bags(_)) == reported.is_declared(events, policy)
      and rise.is_late_for_bags == reported.has_begun(events)
      and rise.drops == reported.recent_drops(events, policy)
      and rise.spare_grams == spare_grams
    :drop(drop) => drop.grams == -reported.change(events, policy)
      and is_fewest_bags(drop.own_bags_needed, events, policy, catalog)
      and drop.spare_grams == spare_grams
      and drop.voided == reported.latest_voided(but_last(events), policy, catalog)
    :void(void) => events.last() is some(:void(_))
      and void.is_allowed == (reported.void_count(events) <= policy.limits.voids)
      and void.item == reported.voided_item(events, catalog)
      and void.drops == reported.recent_drops(events, policy)
      and void.recent == reported.recent_scans(events, policy, catalog)
      and void.spare_grams == spare_grams
      and void.held_grams == reported.held_grams(events, policy)
    :skip(is_allowed) => events.last() is some(:skip(_))
      and is_allowed == (reported.skip_count(events) <= policy.limits.skips)
    :pay | :early_pay => false
  }
}

// So no scan or drop has two ages.
pub spec fn Step.is_latest_first(self) -> Bool {
  (every older, item in @recent {
    every newer in 0..older { item.event < @recent[newer].event }
  })
    and if @what is :rise(rise) {
      every older, drop in rise.drops {
        every newer in 0..older { drop.event < rise.drops[newer].event }
      }
    }
}

pub spec fn is_fewest_bags(
  needed: Int?,
  events: [Event],
  policy: Policy,
  catalog: Catalog,
) -> Bool {
  every bags in 0..=policy.limits.own_bags {
    reported.adds_up(events, policy, catalog, bags) == (needed is some(fewest) and fewest <= bags)
  }
}

spec fn is_payment_of(payment: Payment?, events: [Event]) -> Bool {
  (payment is not none) == (reported.wants_to_pay(events) and is_moving(events))
    and if payment is some(asked) {
      asked.is_before_void == reported.has_voided_since_pay(events)
    }
}

proof fn steps_stay(
  steps: [Step],
  more: [Step],
  events: [Event],
  policy: Policy,
  catalog: Catalog,
) {
  require has_steps_of(steps, events, policy, catalog), steps.is_prefix_of(more)
  claim has_steps_of(more, events, policy, catalog)

  if events.last() is some(last) and last is not :cleared(_) {
    steps_stay(steps, more, but_last(events), policy, catalog)
  }
}
