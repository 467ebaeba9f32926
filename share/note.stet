// What a customer writes to the butcher, which is saved when they send their order.
pub type Note = Text where it.char_count() <= 1_000, "Keep the note to 1,000 characters."
