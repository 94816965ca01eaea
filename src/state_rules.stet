// The rules that every change has to follow. One that's followed by `proved require` is proved of
// every route, as well as being checked.
part of state

import ./access
import ./known_dates

pub State is saved_state.Stored {
  keeps_members = true

  // This runs after every change, whichever route made it. If a rule is broken, nothing is saved.
  fn rules(before: State, after: State, edit tx: Tx) {
    // A new table won't compile until it's listed here.
    State {
      parishes: _,
      neighbors: _,
      entries: _,
      ancestors: _,
      decisions: _,
      rejected_wordings: _,
      contacts: _,
    } = after

    check_parishes(before, after, edit tx)
    check_entries(before, after, edit tx)
    check_ancestors(before, after, edit tx)
    check_decisions(before, after, edit tx)
    check_rejections(before, after, edit tx)
    check_decision_quota(after, edit tx)
    check_acceptances(before, after, edit tx)
    check_contacts(before, after, edit tx)

    // Those rules look only at the rows that changed, and this shows that they miss nothing.
    if not tx.skips_proof {
      proved require if known_dates.are_all_possible(before) { known_dates.are_all_possible(after) }
    }
  }
}

fn check_parishes(before: State, after: State, edit tx: Tx) {
  State { parishes, neighbors, .. } = after

  parishes_are_fixed = parishes.all_old_rows(before.parishes, _ => false)
  tx.guard_rule("a parish is never changed or removed", parishes_are_fixed)

  are_mutual = neighbors.all_changes(before.neighbors, ((a, b), _, _) => {
    neighbors.has((a, b)) == neighbors.has((b, a))
  })

  tx.guard_rule("a parish is its neighbor's neighbor", are_mutual)

  // Its names would be counted twice.
  are_distinct = neighbors.all_changes(before.neighbors, ((a, b), _, _) => a != b)
  tx.guard_rule("a parish isn't its own neighbor", are_distinct)

  tx.guard_rule(
    "a member adds at most 1,000 parishes",
    parishes.count_by(it => it.added_by, tx.user_id) <= 1_000,
    message: "You have added too many parishes.",
  )
}

fn check_entries(before: State, after: State, edit tx: Tx) {
  State { parishes, entries, .. } = after

  only_own_entries = entries.all_changes(before.entries, (_, old_row, new_row) => {
    new_row?.transcriber == tx.user_id and (old_row is none or old_row?.transcriber == tx.user_id)
  })

  kept_own_entries = tx.keeps_rule(
    "an entry is never removed, and only its transcriber corrects it",
    only_own_entries,
  )
  proved require kept_own_entries

  parish_exists =
    entries.all_new_values(before.entries, row => row.entry.parish, id => parishes.has(id))
  tx.guard_rule("an entry's parish exists", parish_exists)

  no_new_copies = entries.all_changes(before.entries, (_, old_row, new_row) => {
    fingerprint = new_row?.entry.fingerprint() else return true
    old_row?.entry.fingerprint() == fingerprint
      or entries.count_by(it => it.fingerprint, fingerprint) == 1
  })

  tx.guard_rule("no entry is posted as, or corrected into, a copy of another", no_new_copies)

  tx.guard_rule(
    "a member transcribes at most 100,000 entries",
    entries.count_by(it => it.transcriber, tx.user_id) <= 100_000,
    message: "You have transcribed too many entries.",
  )
}

fn check_ancestors(before: State, after: State, edit tx: Tx) {
  State { ancestors, .. } = after

  only_own_ancestors = ancestors.all_changes(before.ancestors, ((owner, _), _, new_row) => {
    owner == tx.user_id and (new_row is none or new_row?.owner == owner)
  })

  kept_own_ancestors =
    tx.keeps_rule("only its researcher changes a wanted ancestor", only_own_ancestors)
  proved require kept_own_ancestors

  tx.guard_rule(
    "a member wants at most 200 ancestors",
    ancestors.count_under(tx.user_id) <= 200,
    message: "You have too many wanted ancestors.",
  )
}

fn check_decisions(before: State, after: State, edit tx: Tx) {
  State { ancestors, decisions, rejected_wordings, .. } = after

  only_own_decisions =
    decisions.all_changes(before.decisions, ((owner, _, _), _, _) => owner == tx.user_id)

  // Anyone may give an old rejection its wording, since the server does that as it starts.
  only_own_wordings = rejected_wordings.all_changes(
    before.rejected_wordings,
    ((owner, id, entry_id, _), _, _) => {
      owner == tx.user_id
        or before.rejection_predates_wordings(DecisionKey.of((owner, id, entry_id)))
    },
  )

  kept_own_decisions = tx.keeps_rule(
    "only its researcher decides about a lead",
    only_own_decisions and only_own_wordings,
  )
  proved require kept_own_decisions

  // A leftover acceptance would go on introducing its researcher.
  ancestor_is_wanted = decisions.all_changes(before.decisions, ((owner, id, _), _, later) => {
    later is none or ancestors.has((owner, id))
  })

  no_decisions_left = ancestors.all_changes(before.ancestors, (key, _, later) => {
    later is not none
      or (decisions.count_under(key) == 0 and rejected_wordings.count_under(key) == 0)
  })

  kept_wanted = tx.keeps_rule(
    "a decision is about an ancestor who is still wanted",
    ancestor_is_wanted and no_decisions_left,
  )
  proved require kept_wanted
}

fn check_rejections(before: State, after: State, edit tx: Tx) {
  State { entries, ancestors, decisions, rejected_wordings, .. } = after

  stays_rejected = decisions.all_changes(before.decisions, ((owner, id, _), earlier, later) => {
    earlier != :rejected or later == :rejected or not ancestors.has((owner, id))
  })

  wording_stays = rejected_wordings.all_changes(
    before.rejected_wordings,
    ((owner, id, _, _), earlier, _) => { earlier is none or not ancestors.has((owner, id)) },
  )

  kept_rejected = tx.keeps_rule(
    "a rejected lead stays rejected while its ancestor is wanted",
    stays_rejected and wording_stays,
  )
  proved require kept_rejected

  wording_is_kept = decisions.all_changes(before.decisions, (stored, _, later) => {
    key = DecisionKey.of(stored)
    later != :rejected
      or (entries.get(key.entry_id) is some(row)
        and after.was_rejected_as(key, row.entry.fingerprint()))
  })

  // Any other row would hide leads that nobody has decided about.
  is_its_wording = rejected_wordings.all_changes(before.rejected_wordings, (key, _, later) => {
    (owner, id, entry_id, _) = key
    later is none
      or (decisions.get((owner, id, entry_id)) == :rejected
        and entries.get(entry_id)?.entry.fingerprint() == later?.fingerprint)
  })

  kept_wording = tx.keeps_rule(
    "a rejection keeps what its entry says then, and nothing else",
    wording_is_kept and is_its_wording,
  )
  proved require kept_wording
}

fn check_decision_quota(after: State, edit tx: Tx) {
  State { decisions, rejected_wordings, .. } = after

  tx.guard_rule(
    "a member keeps at most 20,000 decisions",
    decisions.count_under(tx.user_id) <= 20_000
      and rejected_wordings.count_under(tx.user_id) <= 20_000,
    message: "You have decided about too many leads. Delete an ancestor whom you have found.",
  )
}

fn check_acceptances(before: State, after: State, edit tx: Tx) {
  State { entries, ancestors, decisions, .. } = after

  // A correction could make someone's accepted dates clash.
  accepted_are_fixed = entries.all_changes(before.entries, (id, earlier, _) => {
    earlier is none or not after.is_accepted(id)
  })

  kept_accepted = tx.keeps_rule("an entry doesn't change while it's accepted", accepted_are_fixed)
  proved require kept_accepted

  // Only a revision or an acceptance adds dates.
  viewer = access.writer_for(tx)
  revisions_fit = ancestors.all_changes(before.ancestors, ((_, id), _, later) => {
    later is none or known_dates.are_possible(after, viewer, id)
  })

  acceptances_fit = decisions.all_changes(before.decisions, ((_, id, _), _, later) => {
    later is not some(:accepted(_)) or known_dates.are_possible(after, viewer, id)
  })

  kept_dates = tx.keeps_rule(
    "an ancestor's own and accepted dates fit one life",
    revisions_fit and acceptances_fit,
  )
  proved require kept_dates

  few_accepted = decisions.all_changes(before.decisions, ((owner, id, _), _, _) => {
    decisions.count_by(it => it.ancestor, (owner, id)) <= 50
  })

  tx.guard_rule(
    "an ancestor has at most 50 accepted entries",
    few_accepted,
    message: "You have accepted too many entries for this ancestor.",
  )
}

fn check_contacts(before: State, after: State, edit tx: Tx) {
  State { contacts, .. } = after

  only_own_contact = contacts.all_changes(before.contacts, (owner, _, new_row) => {
    owner == tx.user_id and (new_row is none or new_row?.owner == owner)
  })

  kept_own_contact = tx.keeps_rule("only its owner changes a contact", only_own_contact)
  proved require kept_own_contact
}
