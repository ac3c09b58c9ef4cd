import ./lineup { Holder }

const outline = "M8 1C10.4 1 11.4 3 11.4 5.4C11.4 8.4 10 10 10 13C10 17 14.6 21 14.6 28C14.6 33 12.8 36.5 11.6 39H4.4C3.2 36.5 1.4 33 1.4 28C1.4 21 6 17 6 13C6 10 4.6 8.4 4.6 5.4C4.6 3 5.6 1 8 1Z"

pub type Look = bowler | substitute | absentee

table look_of(holder: Holder) -> Look {
  :bowler        => :bowler
  :substitute(_) => :substitute
  :absentee      => :absentee
}

// A place, drawn as a pin.
pub view Pin(holder: Holder) {
  <PinDrawing look={look_of(holder)}/>
}

// It's solid for a bowler, lettered for a substitute, and only a dotted outline for an absentee
// score. The words beside it say the same, so screen readers skip it.
pub view PinDrawing(look: Look) {
  <svg class="pin {look.name}" viewBox="0 0 16 40" aria-hidden="true">
    <path class="body" d={outline}/>
    if look == :bowler { <path class="stripes" d="M4 11.5H12M4 14.5H12"/> }
    if look == :substitute {
      <path
        class="letter"
        d="M10.5 25C9.5 23 5.5 23.2 5.5 25.8C5.5 28.6 10.6 27.4 10.6 30.6C10.6 33.4 6.2 33.6 5.2 31.4"
      />
    }
  </svg>
}
