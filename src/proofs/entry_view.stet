// The lemmas that carry "a part is owed only once" from the saved rows to their views.
part of entry_view

pub proof fn owed_views_repeat_no_part(db: State, views: [EntryView]) {
  require sound.is_sound(db) and are_oldest_first(views)
  require every view in views { is_faithful(db, view) and view.status is :owed }
  claim repeat_no_part(views)

  prove every view in views { has_different_parts(view) } by { parts_differ(db, view) }

  // Two views are of two owed entries, and those share no part.
  prove every i in 0..views.size {
    every j in 0..i { share_no_part(views[i], views[j]) }
  } by {
    views_differ(db, views[i], views[j])
  }
}

proof fn parts_differ(db: State, view: EntryView) {
  require sound.entries_are_well_formed(db.cabinets.contents(), db.entries.contents())
    and is_faithful(db, view)
  claim has_different_parts(view)
}

proof fn views_differ(db: State, view: EntryView, other: EntryView) {
  require sound.owes_each_part_once(db.entries.contents()) and view.number != other.number
  require is_faithful(db, view)
    and view.status is :owed
    and is_faithful(db, other)
    and other.status is :owed
  claim share_no_part(view, other)
}
