// Reading the log.
import server/backend { User }
import ./entry_view { EntryView }
import ./state { State }

// Every entry that has one of this cabinet's parts, with the newest first.
export query for_cabinet(user: User, db: State, id: Text) -> List<EntryView> {
  newest_first = db.entries.all_with_key(it => it.cabinet, id).reversed()
  newest_first.to_list().map(((number, entry)) => entry_view.shown(db, user, number, entry))
}
