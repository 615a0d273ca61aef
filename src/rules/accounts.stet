// The rules on names, on who has left, and on the copies of accounts.
part of state

fn account_rules(before: State, after: State, edit tx: Tx) {
  State { names, departed, accounts, .. } = after

  only_own_name = names.all_changes(before.names, (member_id, _, _) => member_id == tx.user_id)
  tx.guard_rule(
    "only a moderator can set someone else's name",
    only_own_name or is_from_moderator(tx),
  )

  by_moderator = departed.all_changes(before.departed, (_, _, _) => is_from_moderator(tx))
  tx.guard_rule("only a moderator can say who has left", by_moderator)

  // Every account has a name, so this also finds one that's added or removed and isn't copied.
  are_copied = accounts.all_changes(before.accounts, (id, _, _) => after.has_copied(tx, id))
    and names.all_changes(before.names, (id, _, _) => after.has_copied(tx, id))
  tx.guard_rule("an account's address and role are truly copied", are_copied)
}

fn State.has_copied(self, tx: Tx, id: Str) -> Bool {
  @accounts.get(id) == account_in(tx.members, id)
}
