// Why a rest day leaves a walk's stops and its past alone.
part of rest_days

proof fn keeps_stops_and_past(without: Walk, rested: Walk, day: Int, today: time.Date) {
  require rested == Walk { ..without, night_ids: rested.night_ids }
  require repeats_night(without.night_ids, rested.night_ids, day)
  require walk_rules.nights_behind(rested, today) <= day
  claim has_same_stops_and_past(without, rested, today)
    and has_same_stops_and_past(rested, without, today)

  keeps_stops(without.start_id, without.night_ids, rested.night_ids, day)
}

// By induction on the nights that come after the rest.
proof fn keeps_stops(start_id: Text, without: [Text], rested: [Text], day: Int) {
  require repeats_night(without, rested, day)
  claim stops_among(start_id, rested) == stops_among(start_id, without)

  if day < without.size {
    keeps_stops(start_id, without[..without.size - 1], rested[..rested.size - 1], day)
  } else {
    prove rested[..rested.size - 1] == without
  }
}
