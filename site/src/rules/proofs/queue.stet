// What the proof of the peak needs.
part of queue

spec fn count_up_to(times: [Int], moment: Int) -> Int { times.count(time => time <= moment) }

proof fn issued_less_completed(flights: [Span], moment: Int) {
  claim depth_at(flights, moment)
    == count_up_to(flights.map(flight => flight.from), moment)
      - count_up_to(flights.map(flight => flight.to), moment)
}

proof fn counted_come_first(times: [Int], moment: Int) {
  require every later in 0..times.size {
    every earlier in 0..later { times[earlier] <= times[later] }
  }

  decreases times.size
  claim every at, time in times { (time <= moment) == (at < count_up_to(times, moment)) }

  if times.size > 0 { counted_come_first(times[..times.size - 1], moment) }
}
