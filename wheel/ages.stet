// Remembers how many teeth ago something last happened.

// It's 0 from the pulse that shows an event until the next tooth. It stops at `long_ago`.
pub type Age = u8

// This is more teeth than any wheel has in two revolutions, so it also stands for never.
pub const long_ago: Age = 255

pub data Ages {
  // Sync was gained.
  sync: Age = long_ago,

  // A tooth came after three quarters of the last period, or less.
  short_interval: Age = long_ago,

  // A fault of either kind was forgiven.
  fault: Age = long_ago,

  // A dropped tooth was forgiven.
  drop: Age = long_ago,
}

pub fn Ages.add_tooth(edit self) {
  @sync = @sync.saturating_add(1)
  @short_interval = @short_interval.saturating_add(1)
  @fault = @fault.saturating_add(1)
  @drop = @drop.saturating_add(1)
}
