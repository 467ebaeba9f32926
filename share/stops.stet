// Stopping a Lock or a Send, so that nobody approves a change that they may not have noticed.
//
// A press has to get past two checks. Either one refuses it with the code "changed_elsewhere",
// which is a *stop*. The person is told that the order has changed, and can press again.
//
// 1. The revision. Every change raises it, and the server refuses a press that names an old one. On
//    the page, `calls.deciding_on` also stops the first press after someone else's change has been
//    drawn. But that takes whatever comes with the answer to a save for the person's own change,
//    and forgets a change after ten minutes.
//
// 2. Amendments, which close those gaps for the changes that matter most. An *amendment* is a
//    change to an order's cuts, packing or note, or a rise in a price.
//    - Each tab makes up an id, and sends it with any call that may amend an order.
//    - The order's `Amendments` note who made the latest, on which screen and at which revision.
//      `State.rules` refuses an amendment that isn't noted.
//    - A Lock or a Send brings a `Screen`. `Order.check_not_amended_elsewhere` stops it if an
//      amendment from anywhere else is later than that screen's `since`.
//    - After a stop by either check, the screen moves `since` up to the revision that it shows, so
//      the same change doesn't stop that press again. A stopped Lock also brings up the cut sheet.
//
// Lock and Send each have their own `deciding_on`, so one change can stop a butcher's Send and then
// their Lock. The rest of the page's part is in site/src/this_screen.stet.

// A UUID, for one tab.
pub type ScreenId = Text where it.size <= 36

// `since` is the order's revision when the screen was opened, or when it was last stopped.
pub data Screen { id: ScreenId, since: Int }

// The latest amendment was made by this person on this screen. `latest` is the revision that it
// made, and `elsewhere` that of the latest one before it that was made anywhere else. Either is 0
// if there's none.
pub data Amendments {
  by_id: Text = "",
  screen_id: ScreenId? = none,
  latest: Int = 0,
  elsewhere: Int = 0,
}

// The revision of the latest amendment that wasn't this person's on this screen.
pub fn Amendments.latest_outside(self, by_id: Str, screen_id: ScreenId) -> Int {
  if @by_id == by_id and @screen_id == screen_id { @elsewhere } else { @latest }
}

pub fn Amendments.after(self, by_id: Str, screen_id: ScreenId?, revision: Int) -> Amendments {
  elsewhere = if screen_id is some(id) { @latest_outside(by_id, id) } else { @latest }
  Amendments { by_id, screen_id, latest: revision, elsewhere }
}

// An amendment counts against every screen but its own, from which it hides no earlier one.
pub proof fn an_amendment_counts_everywhere_else(
  was: Amendments,
  by_id: Text,
  screen_id: ScreenId?,
  revision: Int,
  person: Text,
  open: ScreenId,
) {
  claim was.after(by_id, screen_id, revision).latest_outside(person, open)
    == if person == by_id and screen_id == open {
      was.latest_outside(person, open)
    } else {
      revision
    }
}
