// The letters that Ann is sent.
import server/scenarios { Checkpoint, checkpoint, last_as_reply, wait }

const to_ann = "MAIL ann@example.com"

// A point after all the mail so far has gone.
pub fn after_the_mail() -> Checkpoint {
  wait(20s)
  checkpoint()
}

pub fn last_letter(since: Checkpoint) -> Text { last_as_reply(since.outgoing_calls(to_ann)).body }

pub fn letters_since(since: Checkpoint) -> Int {
  wait(20s)
  since.outgoing_calls(to_ann).size
}
