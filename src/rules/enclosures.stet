// The rules on enclosures, and on the feeders that stand in them.
part of state

// NOTES.md, rule 11 (names).
fn names_differ(before: State, after: State, edit tx: Tx) {
  are_distinct = after.enclosures.all_new_values(
    before.enclosures,
    enclosure => enclosure.name,
    name => not after.is_shared_name(name),
  )

  kept = tx.keeps_rule("no enclosure is given a name that matches another's", are_distinct)
  proved require kept
}

// NOTES.md, rule 10 (room).
fn enclosures_have_room(before: State, after: State, edit tx: Tx) {
  have_room = after.feeders.all_new_values(
    before.feeders,
    feeder => feeder.enclosure_id,
    id => after.feeders.count_by(it => it.enclosure, id) <= max_feeders,
  )

  kept = tx.keeps_rule("an enclosure has at most 20 feeders", have_room)
  proved require kept
}

// NOTES.md gives this limit among its sizes.
fn zoo_has_room(after: State, edit tx: Tx) {
  tx.guard_rule(
    "the zoo has at most 1,000 enclosures",
    after.enclosures.size() <= max_enclosures,
    message: "There are too many enclosures.",
  )
}
