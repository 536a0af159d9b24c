// What the server saves, and the rules that it follows. Rows are held in memory, and each change is
// synced to a log on disk before the reply is sent.
import unicode
import server/members
import server/saved_state
import server/store
import ../share/listing { Details, Reason }
import ./roles { Role }

// A form shows the message that follows each `where`.
pub type UserName = Text
  where not it.is_blank() and it.char_count() <= 100, "Enter a name of up to 100 characters."

// A hostel as the volunteers have listed it. `closure` says why it's closed, if it is.
pub data Listing { details: Details, closure: Reason? = none }

pub data ListingIndexes { name: store.Index<(Text, Text)> }

pub ListingIndexes is store.Indexes<Text, Listing> {
  fn add_keys(edit self, _id: Text, listing: Listing) {
    @name.add_unique(name_in_town(listing.details))
  }
}

pub fn name_in_town(details: Details) -> (Text, Text) {
  (unicode.name_key(details.town), unicode.name_key(details.name))
}

pub type State {
  // By user id. Show these to others, and not email addresses.
  pub names: store.Table<Text, UserName> = store.Table(),
  pub hostels: store.Table<Text, Listing, store.InMemory, ListingIndexes> = store.Table(),  // by id
}

pub State is store.Tables

pub const database = saved_state.Database<State>.new()

// Users sign in with an email address that they've shown is theirs. Their session is in a cookie.
pub const store_options: saved_state.Options = saved_state.Options {
  members: members.Options {
    token_transport: :cookie,
    names: :confirmed_emails,
    // So that an admin who leaves can be removed by another. Any admin can then demote or disable
    // the rest, so say that in your README.
    top_role: Role.admin.rank(),
  },
}

pub State is saved_state.Stored {
  keeps_members = true
  keeps_jobs = true
  staff_role = Role.volunteer.rank()  // The lowest rank for an export that takes `Staff`.

  // This runs after every change, whichever mutation, job or sign-up made it. If a rule is broken,
  // nothing is saved. state.tests breaks each of them on purpose.
  fn rules(before: State, after: State, edit tx: saved_state.Tx) {
    // A new table won't compile until it's listed here. Give it a rule, or write `name: _`.
    State { names, hostels } = after

    only_own_name = names.all_changes(before.names, (member_id, _, _) => member_id == tx.user_id)
    tx.guard_rule(
      "only volunteers can set someone else's name",
      only_own_name or tx.role >= Role.volunteer.rank(),
    )

    is_volunteer = tx.role >= Role.volunteer.rank()
    only_volunteers_list = hostels.all_changes(before.hostels, (_, _, _) => is_volunteer)
    kept_list = tx.keeps_rule("only volunteers change the list of hostels", only_volunteers_list)
    proved require kept_list
  }
}
