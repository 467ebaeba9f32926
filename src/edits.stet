// Where an order was last edited. An edit is a change to its cuts, packing or note, or a rise in a
// price, which nobody may lock or send without being stopped.
import ../share/screen { ScreenId }

// The latest edit was made by this person on this screen. `latest` is the revision that it made,
// and `elsewhere` that of the latest one before it that was made anywhere else. Either is 0 if
// there's none.
pub data Edits {
  by_id: Text = "",
  screen_id: ScreenId? = none,
  latest: Int = 0,
  elsewhere: Int = 0,
}

// The revision that was made by the latest edit that wasn't this person's on this screen.
pub fn Edits.latest_outside(self, by_id: Str, screen_id: ScreenId) -> Int {
  if @by_id == by_id and @screen_id == screen_id { @elsewhere } else { @latest }
}

pub fn Edits.after(self, by_id: Str, screen_id: ScreenId?, revision: Int) -> Edits {
  // An edit counts against every screen but its own, for which it hides no earlier one.
  claim every person: Text {
    every other: ScreenId {
      result.latest_outside(person, other)
        == if person == by_id and screen_id == other {
          @latest_outside(person, other)
        } else {
          revision
        }
    }
  }

  elsewhere = if screen_id is some(id) { @latest_outside(by_id, id) } else { @latest }
  Edits { by_id, screen_id, latest: revision, elsewhere }
}
