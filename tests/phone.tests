// What a listener has been sent, and what they'd report of it.

import relay { Delivery, Layer, Report }

pub data Phone {
  // Its link carries so many packets a second, and loses the rest.
  room: Size? = none,
  // Whether its report is lost too, after a second in which the link was offered more than that.
  chokes: Bool = false,
  // How many packets its link has been offered in this second.
  offered: Size = 0,
  // What it would report now, and what it would have reported at the end of each round.
  latest: Report,
  rounds: List<Report> = [],
  // Its number for its newest packet of each layer.
  numbers: [u16; 3] = [0; 3],
  // Every number that `push` has sent it, their size with the default header, and how many of them
  // were fillers.
  sent: List<u16> = [],
  bytes_sent: Size = 0,
  fillers: Size = 0,
  // The first letter of its top layer in each second.
  tops: Text = "",
}

pub fn Phone.new(first_sequence: u16 = 0) -> Phone {
  Phone { latest: empty_report(first_sequence) }
}

// Puts a packet of this layer, or its filler, on the phone's link.
pub fn Phone.send(edit self, delivery: Delivery, layer: Layer) {
  @numbers[Int(layer)] = delivery.sequence()
  @sent.push(delivery.sequence())
  @bytes_sent += 40 + if delivery is :packet(packet) { packet.payload.size } else { 0 }
  @fillers += Int(delivery is :filler(_))
  @offered += 1
  if not @is_full() { note_arrival(edit @latest, delivery.sequence()) }
}

pub fn Phone.is_choked(self) -> Bool { @chokes and @is_full() }

fn Phone.is_full(self) -> Bool { @room is some(packets) and @offered > packets }

// The totals of a listener who has received nothing yet.
pub fn empty_report(first_sequence: u16 = 0) -> Report {
  Report { highest: first_sequence -% 1, received: 0 }
}

pub fn note_arrival(edit report: Report, number: u16) {
  report.received += 1
  if i16.wrap(number -% report.highest) > 0 { report.highest = number }
}

// The numbers from one to another, with both.
pub fn numbers(first: u16, last: u16) -> List<u16> {
  List.filled_by(last - first + 1, i => first + u16(i))
}
