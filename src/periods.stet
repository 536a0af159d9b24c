// A hostel's closed periods, which volunteers keep. Anyone can read them in its entry.
import calls { Edit, Seen }
import server/backend { Staff, Tx }
import ../share/period { ListedPeriod, max_periods, Period, Periods }
import ./hostels
import ./state { Listing, State }

// The hostel now has these periods, and nothing else about it or any other hostel has changed.
spec fn has_only_changed(before: State, after: State, id: Str, periods: [ListedPeriod]) -> Bool {
  before.hostels.row(id) is some(was)
    and after.hostels.row(id) is some(listing)
    and listing.periods == periods
    and listing.details == was.details
    and listing.closure == was.closure
    and after.hostels.differs_only_at(before.hostels, id)
}

// Returns the new period's id.
export mutation add(
  _: Staff,
  edit db: State,
  edit tx: Tx,
  hostel_id: Text,
  period: Period,
) -> Text {
  claim succeeds == (old db.hostels.row(hostel_id) is some(was) and was.periods.size < 20)
  claim if succeeds {
    old db.hostels.row(hostel_id) is some(was)
      and has_only_changed(
        old db,
        db,
        hostel_id,
        was.periods + [ListedPeriod { id: result, period }],
      )
  }

  saved = hostels.listing_of(db, hostel_id)
  id = tx.new_id()
  periods = Periods.of(saved.periods + [ListedPeriod { id, period }]) else fail calls.invalid(
    "This hostel has {max_periods} closed periods. Delete one to make room for this."
  )

  db.hostels.put(hostel_id, Listing { ..saved, periods })
  id
}

export mutation update(
  _: Staff,
  edit db: State,
  hostel_id: Text,
  id: Text,
  change: Edit<Period>,
) -> Period {
  claim if succeeds {
    old db.hostels.row(hostel_id) is some(was) and any at in 0..was.periods.size {
      was.periods[at].id == id
        and has_only_changed(
          old db,
          db,
          hostel_id,
          was.periods[..at] + [ListedPeriod { id, period: result }] + was.periods[at + 1..],
        )
    }
  }

  var listing = hostels.listing_of(db, hostel_id)
  at = listing.periods.find_where(it => it.id == id)
    else fail calls.not_found("That period has been deleted.")
  period = change.over(listing.periods[at].period)
  listing.periods[at] = ListedPeriod { id, period }
  db.hostels.put(hostel_id, listing)
  period
}

export mutation delete(_: Staff, edit db: State, hostel_id: Text, seen: Seen<ListedPeriod>) {
  claim if succeeds {
    old db.hostels.row(hostel_id) is some(was)
      and has_only_changed(old db, db, hostel_id, was.periods.filter(it => it.id != seen.value.id))
  }

  saved = hostels.listing_of(db, hostel_id)
  if saved.periods.first_where(it => it.id == seen.value.id) is some(listed) {
    seen.check_unchanged(listed)
  }

  periods = saved.periods.filter(it => it.id != seen.value.id)
  db.hostels.put(hostel_id, Listing { ..saved, periods })
}
