// How far an order has come.

// An order goes through these from top to bottom.
pub table Status | title: Str {
  choosing       | "Choosing"
  sent           | "Sent"
  locked         | "Locked"
  ready          | "Ready"
  collected      | "Picked up"
}

pub fn Status.is_open(self) -> Bool { self is :choosing | :sent }

pub fn Status.is_ready_or_collected(self) -> Bool { self is :ready | :collected }
