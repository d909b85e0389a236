// How much longer an order's circles are kept apart, so that taps and rests join nothing else.

pub type Separation {
  ticks_left: Int = 0,
  // How many of those a drag can't cut short.
  firm_ticks: Int = 0,
}

pub fn Separation.new() -> Separation { Separation {} }

pub fn Separation.is_kept(self) -> Bool { @ticks_left > 0 }

pub fn Separation.keep_for(edit self, ticks: Int) { @ticks_left = max(@ticks_left, ticks) }

pub fn Separation.keep_firmly_for(edit self, ticks: Int) {
  @keep_for(ticks)
  @firm_ticks = ticks
}

// A drag may be meant to press two circles together.
pub fn Separation.yield_to_drag(edit self) { @ticks_left = @firm_ticks }

pub fn Separation.tick(edit self) {
  if @ticks_left > 0 { @ticks_left -= 1 }
  if @firm_ticks > 0 { @firm_ticks -= 1 }
}
