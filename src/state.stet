// The stored data, and the rules that every change to it follows.
import server/saved_state { Tx }
import server/store
import ./access
import ./tolerances { Policy, Product }

pub type State {
  pub products: store.Table<Text, Product> = store.Table(),
  pub policies: store.Table<Text, Policy> = store.Table(),
}

pub State is store.Tables

pub const database = saved_state.Database<State>.new()

pub State is saved_state.Stored {
  fn rules(before: State, after: State, edit tx: Tx) {
    State { products, policies } = after  // A new table won't compile until it's listed here.

    is_engineer = tx.role >= access.engineer_role
    by_engineer = products.all_changes(before.products, (_, _, _) => is_engineer)
      and policies.all_changes(before.policies, (_, _, _) => is_engineer)
    tx.guard_rule("only an engineer changes what lanes are judged by", by_engineer)
  }
}
