// What the server saves, and the rules that it follows. Rows are held in memory, and each change is
// synced to a log on disk before the reply is sent.
import time
import server/members
import server/private_rows { Private }
import server/saved_state
import server/store
import ../share/listing { Details, Reason }
import ../share/period { Periods }
import ../share/review { Verdict }
import ../share/route { DailyLimit }
import ../share/years
import ./roles { Role }
import ./spain
import ./spelling
import ./walk_rules { first_day_of }

// A form shows the message that follows each `where`.
pub type UserName = Text
  where not it.is_blank() and it.char_count() <= 100, "Enter a name of up to 100 characters."

// Who last invited someone. It may have been accepted since.
pub data SentInvitation { sender_id: Text }

pub data InvitationIndexes { sender: store.Index<Text> }

pub InvitationIndexes is store.Indexes<Text, SentInvitation> {
  fn add_keys(edit self, _id: Text, sent: SentInvitation) { @sender.add(sent.sender_id) }
}

// A hostel as the volunteers have listed it. `closure` says why it's marked as closed, if it is.
pub data Listing { details: Details, closure: Reason? = none, periods: Periods = [] }

// `name` isn't unique, since an earlier release let one hostel be listed in several spellings.
pub data ListingIndexes { name: store.Index<(Text, Text)> }

pub ListingIndexes is store.Indexes<Text, Listing> {
  fn add_keys(edit self, _id: Text, listing: Listing) { @name.add(name_in_town(listing.details)) }
}

pub fn name_in_town(details: Details) -> (Text, Text) {
  (spelling.key(details.town), spelling.key(details.name))
}

// The hostel's id and the author's. Because this is the key, nobody has two reviews of one hostel.
pub type ReviewKey = (Text, Text)

// `revision` is renewed by every edit, and `dated` only when the night changes. Both are ids, which
// sort by when they were made.
pub data Review { verdict: Verdict, dated: Text, revision: Text }

// `recency` has the hostel, the night and `dated`, so it lists each hostel's latest reviews last.
pub data ReviewIndexes {
  recency: store.Index<(Text, time.Date, Text)>,
  author: store.Index<Text>,
  revision: store.Index<Text>,
}

pub ReviewIndexes is store.Indexes<ReviewKey, Review> {
  fn add_keys(edit self, key: ReviewKey, review: Review) {
    @recency.add((key.0, review.verdict.night, review.dated))
    @author.add(key.1)
    @revision.add(review.revision)
  }
}

// This is kept apart from the review, so that a volunteer never writes to one, and its author can't
// shake this off by deleting it. `revision` is the one that the volunteer read.
pub data Hiding { reason: Reason, volunteer_id: Text, revision: Text }

pub fn Hiding.is_outdated_by(self, revision: Str) -> Bool { @revision != revision }

// A walker who gives a first day is taken to keep to the walk's nights from then on.
pub data Schedule { first_day: time.Date? = none }

// `night_ids` has the hostel for each night, and ends with the destination. A stop is there
// again for each rest day, which can't be mistaken, since a walking day never ends where it began.
pub data Walk {
  title: Text,
  start_id: Text,
  night_ids: List<Text>,
  limit: DailyLimit,
  schedule: Schedule,
}

pub Walk is store.Row { night_ids as "stop_ids" }

pub type State {
  // By user id. Show these to others, and not email addresses.
  pub names: store.Table<Text, UserName> = store.Table(),
  pub hostels: store.Table<Text, Listing, store.InMemory, ListingIndexes> = store.Table(),  // by id
  reviews: store.Table<ReviewKey, Review, store.InMemory, ReviewIndexes> = store.Table(),
  pub hidings: store.Table<ReviewKey, Hiding> = store.Table(),

  // By owner and id. These say where someone is going to sleep, so they'd hurt most to leak.
  pub walks: store.Table<(Text, Text), Private<Walk>> = store.Table(),

  // By the id of whoever was invited. Earlier releases didn't record theirs.
  pub invitations: store.Table<Text, SentInvitation, store.InMemory, InvitationIndexes> =
    store.Table(),
}

pub State is store.Tables

// The reviews have hidden words and exact nights, so their table is private. This is the only way
// to read it, and a claim in main.stet lists the functions that may call this. Don't add another.
pub fn State.all_reviews(
  self,
) -> read store.Table<ReviewKey, Review, store.InMemory, ReviewIndexes> {
  @reviews
}

// For claims, which never run.
pub spec fn State.review(self, key: ReviewKey) -> Review? { @reviews.row(key) }

pub spec fn State.has_same_reviews_but(self, earlier: State, key: ReviewKey) -> Bool {
  @reviews.differs_only_at(earlier.reviews, key)
}

pub fn State.put_review(edit self, key: ReviewKey, take review: Review) {
  @reviews.put(key, review)
}

pub fn State.remove_review(edit self, key: ReviewKey) { @reviews.remove(key) }

pub const database = saved_state.Database<State>.new()

// Users sign in with an email address that they've shown is theirs. Their session is in a cookie.
pub const store_options: saved_state.Options = saved_state.Options {
  members: members.Options {
    token_transport: :cookie,
    names: :confirmed_emails,
    // So that an admin who leaves can be removed by another. Any admin can then demote or disable
    // the rest.
    top_role: Role.admin.rank(),
  },
}

pub State is saved_state.Stored {
  keeps_members = true
  keeps_jobs = true
  staff_role = Role.volunteer.rank()  // The lowest rank for an export that takes `Staff`.

  // This runs after every change, whichever mutation, job or sign-up made it. If a rule is broken,
  // nothing is saved. state.tests breaks each of them on purpose.
  fn rules(before: State, after: State, edit tx: saved_state.Tx) {
    // A new table won't compile until it's listed here. Give it a function below.
    State { names: _, invitations: _, hostels: _, reviews: _, hidings: _, walks: _ } = after

    check_names(before, after, edit tx)
    check_invitations(before, after, edit tx)
    check_hostels(before, after, edit tx)
    check_reviews(before, after, edit tx)
    check_hidings(before, after, edit tx)
    check_walks(before, after, edit tx)

    // This is only proved, since a guard would have to look inside the walks. Keep it here: Stet
    // only passes the functions' `proved require` lines on to each change if `rules` has one too.
    if not tx.skips_proof {
      proved require has_no_new_ancient_walk(before, after)
    }
  }

  // These are true of all the rows, so a new release also tests them on the data that it finds.
  fn invariants(before: State, after: State, edit checks: saved_state.Checks) {
    State { hostels, reviews, .. } = after

    is_listed = reviews.all_changes(before.reviews, (key, old_review, _) => {
      old_review is not none or hostels.has(key.0)
    })

    kept_listed = checks.keeps_rule("a new review's hostel is listed", is_listed)
    proved require kept_listed

    no_reviews_lost = hostels.all_changes(before.hostels, (id, _, listing) => {
      listing is not none or reviews.count_under(id) == 0
    })

    kept_reviews = checks.keeps_rule("a hostel that has reviews isn't removed", no_reviews_lost)
    proved require kept_reviews
  }
}

// ## The rules for each table
// `keeps_rule` checks a rule as each change is saved, and the line after it has the rule proved for
// every change that the code can make.

fn is_by_volunteer(tx: saved_state.Tx) -> Bool { tx.role >= Role.volunteer.rank() }

fn check_names(before: State, after: State, edit tx: saved_state.Tx) {
  only_own_name =
    after.names.all_changes(before.names, (member_id, _, _) => member_id == tx.user_id)
  kept_names = tx.keeps_rule(
    "only volunteers can set someone else's name",
    only_own_name or is_by_volunteer(tx),
  )
  proved require kept_names
}

fn check_invitations(before: State, after: State, edit tx: saved_state.Tx) {
  only_own_invitations = after.invitations.all_changes(before.invitations, (_, _, sent) => {
    is_by_volunteer(tx) and (sent is none or sent?.sender_id == tx.user_id)
  })

  kept_senders = tx.keeps_rule(
    "only volunteers change invitations, and each is recorded as its sender's",
    only_own_invitations,
  )
  proved require kept_senders
}

fn check_hostels(before: State, after: State, edit tx: saved_state.Tx) {
  hostels = after.hostels
  only_volunteers_list = hostels.all_changes(before.hostels, (_, _, _) => is_by_volunteer(tx))
  kept_list = tx.keeps_rule("only volunteers change the list of hostels", only_volunteers_list)
  proved require kept_list

  no_new_namesakes = hostels.all_changes(before.hostels, (_, was, listing) => {
    details = listing?.details else return true
    (details.name == was?.details.name and details.town == was?.details.town)
      or hostels.count_by(it => it.name, name_in_town(details)) <= 1
  })

  // This one is only checked, since the prover can't follow the index's counts through the loop
  // that adds a pasted list.
  tx.guard_rule("no hostel is given the name and town of another", no_new_namesakes)

  visible_names = hostels.all_new_values(before.hostels, it => it.details.name, spelling.is_visible)
  visible_towns = hostels.all_new_values(before.hostels, it => it.details.town, spelling.is_visible)
  kept_visible =
    tx.keeps_rule("a new name or town has something visible in it", visible_names and visible_towns)
  proved require kept_visible

  // It could be listed again under a new id, which the hiding wouldn't follow.
  only_others_remove = hostels.all_changes(before.hostels, (id, _, listing) => {
    listing is not none or not before.hidings.has((id, tx.user_id))
  })

  kept_hidden =
    tx.keeps_rule("nobody removes a hostel where their review is hidden", only_others_remove)
  proved require kept_hidden
}

fn check_reviews(before: State, after: State, edit tx: saved_state.Tx) {
  reviews = after.reviews
  only_own_reviews = reviews.all_changes(before.reviews, (key, _, _) => key.1 == tx.user_id)
  kept_authors =
    tx.keeps_rule("only its author writes, changes or deletes a review", only_own_reviews)
  proved require kept_authors

  no_future_nights = reviews.all_new_values(
    before.reviews,
    review => review.verdict.night,
    night => night <= spain.today(tx.now),
  )
  kept_nights = tx.keeps_rule("nobody reviews a night that hasn't come", no_future_nights)
  proved require kept_nights

  // This isn't among the invariants, since older reviews and walks may have any year.
  no_ancient_nights = reviews.all_new_values(
    before.reviews,
    review => review.verdict.night,
    night => not years.is_too_early(night),
  )
  kept_years =
    tx.keeps_rule("no review is given a night before the earliest year", no_ancient_nights)
  proved require kept_years
}

fn check_hidings(before: State, after: State, edit tx: saved_state.Tx) {
  only_others_hide = after.hidings.all_changes(before.hidings, (key, _, _) => {
    is_by_volunteer(tx) and key.1 != tx.user_id
  })

  kept_hidings =
    tx.keeps_rule("only another volunteer hides or restores a review", only_others_hide)
  proved require kept_hidings
}

fn check_walks(before: State, after: State, edit tx: saved_state.Tx) {
  only_own_walks = after.walks.all_changes(before.walks, (key, _, walk) => {
    key.0 == tx.user_id and (walk is none or walk?.owner == tx.user_id)
  })

  kept_walks = tx.keeps_rule("only its owner saves, changes or deletes a walk", only_own_walks)
  proved require kept_walks
}

spec fn has_no_new_ancient_walk(before: State, after: State) -> Bool {
  every key: (Text, Text) {
    if first_day_of(after, key) is some(day) {
      not years.is_too_early(day) or day == first_day_of(before, key)
    }
  }
}
