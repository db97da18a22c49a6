// The stored data, and the rules that every change to it follows.
part state_rules

import error
import json { Json }
import server/saved_state { Tx }
import server/store
import ./access
import ./draft_tolerances { Draft }
import ./events { Event }
import ./history { Session, SessionIndexes }
import ./timeline { Catalog }
import ./tolerances { Policy, Product }
import ./verdict { Verdict }

pub data LaneKey { hash: Text }
pub data LaneKeyIndexes { hash: store.Index<Text> }

pub LaneKeyIndexes is store.Indexes<(Text, Text), LaneKey> {
  fn add_keys(edit self, _id: (Text, Text), key: LaneKey) { @hash.add_unique(key.hash) }
}

// A key with two parts begins with the name of a store.
pub type State {
  pub products: store.Table<Text, Product> = store.Table(),
  pub policies: store.Table<Text, Policy> = store.Table(),
  pub lane_keys: store.Table<(Text, Text), LaneKey, store.InMemory, LaneKeyIndexes> = store.Table(),
  pub sessions: store.Table<(Text, Text), Session, store.OnDisk, SessionIndexes> = store.Table(),
  pub drafts: store.Table<(Text, Text), Draft> = store.Table(),
}

pub State is store.Tables

pub const database = saved_state.Database<State>.new()

// Fails with 404 if there's no such store.
pub fn State.policy_of(self, store_name: Str) -> Policy { error.found(@policies.get(store_name)) }

pub fn catalog_for(products: store.Table<Text, Product>, events: [Event]) -> Catalog {
  claim every code, product in result { products.row(code) == product }
  claim every event in events {
    if event is :scan(scan) { result.get(scan.product) == products.row(scan.product) }
  }

  var catalog = Catalog()
  for event in events {
    if event is :scan(scan) and products.get(scan.product) is some(product) {
      catalog[scan.product] = product
    }
  }

  catalog
}

// What a lane of this store is told. It depends only on the store's policy and the stored products.
pub fn State.verdict_on(self, store_name: Str, events: [Event]) -> Verdict {
  claim if @policies.row(store_name) is some(policy) {
    succeeds and result == verdict.judge(events, policy, catalog_for(@products, events))
  } else {
    fails
  }

  verdict.judge(events, @policy_of(store_name), catalog_for(@products, events))
}

// What's stored once a draft is adopted. `products` has just those that it named.
pub data Adopted is Json { policy: Policy, products: Catalog }

// Stores what a replay of the draft would try, and deletes the draft. Fails with 404 if there's no
// such store or draft, and with 409 if the draft has another version.
pub fn State.adopt(edit self, store_name: Str, name: Str, version: Str) -> Adopted {
  spec was = old self
  spec found = (was.drafts.row((store_name, name)), was.policies.row(store_name))
  claim succeeds == (found is (some(adopted), some(_)) and adopted.version() == version)
  claim if fails { identical(self, was) }

  // What the draft names is stored, and what it leaves out stays.
  claim if succeeds and found is (some(adopted), some(stored)) {
    adopted.gives_policy(stored, result.policy)
      and @policies.row(store_name) == result.policy
      and every code: Text {
        adopted.gives_product(code, was.products.row(code), @products.row(code))
          and result.products.get(code)
            == if adopted.products.has(code) { @products.row(code) } else { none }
      }
  }

  // The draft is gone, and nothing else has changed.
  claim if succeeds {
    @drafts.row((store_name, name)) is none
      and @drafts.differs_only_at(was.drafts, (store_name, name))
      and @policies.differs_only_at(was.policies, store_name)
      and identical(self, State {
        ..was,
        products: @products,
        policies: @policies,
        drafts: @drafts,
      })
  }

  draft = error.found(@drafts.get((store_name, name)))
  if draft.version() != version {
    fail error.conflict("the draft has another version", code: "draft_changed")
  }

  policy = draft.policy_over(@policy_of(store_name))
  @policies.put(store_name, policy)

  var products = Catalog()
  for code, named in draft.products {
    invariant every other: Text {
      if draft.products.has(other) and not _rest.has(other) {
        draft.gives_product(other, was.products.row(other), @products.row(other))
          and products.get(other) == @products.row(other)
      } else {
        @products.row(other) == was.products.row(other) and not products.has(other)
      }
    }

    product = named.applied_to(@products.get(code))
    @products.put(code, product)
    products[code] = product
  }

  @drafts.remove((store_name, name))
  Adopted { policy, products }
}

// Returns the names of the store and the lane.
pub fn State.lane_with_key(self, hash: Str) -> (Text, Text)? {
  (id, _) = try @lane_keys.find(it => it.hash, hash)
  id
}

pub State is saved_state.Stored {
  // A lane's key may be revoked while its request is running.
  fn check_caller(self, user: saved_state.AppUser, _now: Moment) {
    hash = user.key_hash else return
    if @lane_with_key(hash) is none { fail error.new(401, code: "key_revoked") }
  }

  // src/state_rules.stet defines each rule. A `proved require` is only proved of every route and
  // job if it stands here, so those lines can't move into helpers.
  fn rules(before: State, after: State, edit tx: Tx) {
    // A new table won't compile until it's listed here.
    State { products: _, policies: _, lane_keys: _, sessions: _, drafts: _ } = after

    // Who may change what.
    kept_tolerances = tx.keeps_rule(
      "only an engineer changes what lanes are judged by",
      tolerances_by_engineer(before, after, tx),
    )
    proved require kept_tolerances

    kept_keys = tx.keeps_rule(
      "only an engineer gives or revokes a lane's key",
      keys_by_engineer(before, after, tx),
    )
    proved require kept_keys

    kept_labels =
      tx.keeps_rule("only an analyst changes a label", labels_by_analyst(before, after, tx))
    proved require kept_labels

    kept_drafts =
      tx.keeps_rule("only an analyst changes a draft", drafts_by_analyst(before, after, tx))
    proved require kept_drafts

    kept_submissions = tx.keeps_rule(
      "only a session's own lane changes more than its label",
      submitted_by_own_lane(before, after, tx),
    )
    proved require kept_submissions

    // How a session may change, whoever changes it.
    kept_events =
      tx.keeps_rule("a session's events are never rewritten", events_only_grow(before, after))
    proved require kept_events

    kept_lanes =
      tx.keeps_rule("a session stays with the lane that began it", lanes_stay(before, after))
    proved require kept_lanes

    kept_submitted_at =
      tx.keeps_rule("a submission is dated when it's saved", submissions_dated(before, after, tx))
    proved require kept_submitted_at

    kept_unlabeled_at = tx.keeps_rule(
      "a session keeps the date that it lost its label",
      unlabeling_dated(before, after, tx),
    )
    proved require kept_unlabeled_at

    kept_expiry = tx.keeps_rule(
      "a session is only removed once it has expired",
      only_expired_removed(before, after, tx),
    )
    proved require kept_expiry

    // How a draft may go live.
    kept_adoption = tx.keeps_rule(
      "changing a draft changes no product or policy, except to adopt it",
      live_only_by_adoption(before, after),
    )
    proved require kept_adoption
  }
}
