// Where an order was last edited. An edit is a change to its cuts, packing or note, or a rise in a
// price, which nobody may lock or send without being stopped.
import ../share/screen { ScreenId }

// The latest edit was made by this person on this screen. `latest` is the revision that it made,
// and `elsewhere` that of the latest one before it that was made anywhere else. Either is 0 if
// there's none.
pub data Edits {
  by_id: Text = "",
  screen_id: ScreenId? = none,
  latest: Int = 0,
  elsewhere: Int = 0,
}

// The revision that was made by the latest edit that wasn't this person's on this screen.
pub fn Edits.latest_outside(self, by_id: Str, screen_id: ScreenId) -> Int {
  if @by_id == by_id and @screen_id == screen_id { @elsewhere } else { @latest }
}

pub fn Edits.after(self, by_id: Str, screen_id: ScreenId?, revision: Int) -> Edits {
  elsewhere = if screen_id is some(id) { @latest_outside(by_id, id) } else { @latest }
  Edits { by_id, screen_id, latest: revision, elsewhere }
}

// An edit counts against every screen but its own, from which it hides no earlier edit.
pub proof fn an_edit_counts_everywhere_else(
  was: Edits,
  by_id: Text,
  screen_id: ScreenId?,
  revision: Int,
  person: Text,
  open: ScreenId,
) {
  claim was.after(by_id, screen_id, revision).latest_outside(person, open)
    == if person == by_id and screen_id == open {
      was.latest_outside(person, open)
    } else {
      revision
    }
}
