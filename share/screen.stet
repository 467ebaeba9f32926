// An order's screen, as it names itself to the server.

// Each tab makes up a UUID, so that the server can tell its changes from those made anywhere else.
pub type ScreenId = Text where it.size <= 36

// `since` is the order's revision when the screen was opened, or when it was last stopped.
pub data Screen { id: ScreenId, since: Int }
