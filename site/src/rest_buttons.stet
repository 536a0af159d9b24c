// The buttons that add a rest day to a saved walk, and remove one.
import calls { Seen }
import ../../share/days { Day }
import ../../src/rest_days

// The button for a day that's still ahead. The last is at the destination, and has none.
pub view RestButton(walk_id: Text, day: Day, is_last: Bool) {
  if day.is_rest {
    <button
      class="link rest-button"
      aria-label="Remove rest day, day {day.number}"
      on.click={
        // allow(unchecked-edit): only the walker changes these days, and each press renumbers them.
        await Server.rest_days.remove(walk_id, Seen.of(day))
      }
    >
      "Remove rest day"
    </button>
  } else if not is_last {
    <AddRestButton walk_id={walk_id} after={day}/>
  }
}

pub view AddRestButton(walk_id: Text, after: Day) {
  <button
    class="link rest-button"
    aria-label="Rest a day here, after day {after.number}"
    on.click={
      // allow(unchecked-edit): only the walker changes these days, and each press renumbers them.
      await Server.rest_days.add(walk_id, Seen.of(after))
    }
  >
    "Rest a day here"
  </button>
}
