// Who holds which seat.
import ./election { Person }
import ./quotient { Quotient }

// `quotient` is the one by which the holder's list has the seat.
pub data Seat { holder: Person, quotient: Quotient }

pub type Council { pub readonly seats: List<Seat> }
  // Nobody gets two seats.
  claim every i in 0..@seats.size {
    every j in 0..@seats.size { i == j or @seats[i].holder != @seats[j].holder }
  }

pub fn Council.new() -> Council { Council { seats: [] } }

pub fn Council.add(edit self, seat: Seat) {
  proved require every other in @seats { other.holder != seat.holder }
  claim @seats == old @seats + [seat]

  @seats.push(seat)
}

pub fn Council.hand_over(edit self, index: Size, seat: Seat) {
  require index < @seats.size
  proved require every other in @seats { other.holder != seat.holder }
  claim @seats == (old @seats).with_item_at(index, seat)

  @seats[index] = seat
}

pub fn Council.has(self, person: Person) -> Bool { @seats.any(seat => seat.holder == person) }
