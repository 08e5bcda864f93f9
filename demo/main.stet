// A day at a support desk: where the tickets' time went, and which ones used up their four hours.

import dwell { Change, History, Policy, StateClock, Visits }
import time

type Status = open | working | waiting | closed

fn at(clock_time: Str) -> Moment {
  time.parse("2027-01-04T{clock_time}:00Z") else panic("the demo's times are written as HH:MM")
}

fn desk_log() -> List<Change<Text, Status>> {
  [
    Change { subject: "printer", at: at("09:00"), state: :open },
    Change { subject: "printer", at: at("09:30"), state: :working },
    Change { subject: "login", at: at("10:00"), state: :open },
    Change { subject: "login", at: at("10:00"), state: :working },
    Change { subject: "printer", at: at("11:00"), state: :waiting },
    Change { subject: "login", at: at("12:30"), state: :closed, previous: :waiting },
    Change { subject: "printer", at: at("14:00"), state: :working },
  ]
}

fn main() {
  policy = Policy<Status> { simultaneous: :in_list_order, contradictory: :apply }
  changes = desk_log()
  history = History.new(changes, at("17:00"), policy)

  Console.print("Changes to look into")
  for anomaly in history.anomalies {
    change = changes[anomaly.change]
    Console.print("  {change.subject} to {change.state}: {anomaly.reason}")
  }

  Console.print("Time in each state")
  for status, totals in history.totals() {
    print_visits("{status}, first visits", totals.first_visits)
    print_visits("{status}, returns", totals.returns)
  }

  Console.print("Head counts")
  for count in history.head_counts([at("10:00"), at("13:00")]) {
    counts = count.by_state.map((status, tickets) => "{tickets} {status}")
    Console.print("  {time.time_of_day(count.at)}: {counts.join(", ")}")
  }

  Console.print("Four hours to resolve, not counting waits for the customer")
  for ticket, reading in history.read_clocks(StateClock { runs_in: [:open, :working], limit: 4h }) {
    Console.print(match reading.status {
      :reached(moment) => "  {ticket}: ran out at {time.time_of_day(moment)}"
      :running(left) => "  {ticket}: running, with {time.format_duration(left)} left"
      :paused(left) => "  {ticket}: paused, with {time.format_duration(left)} left"
    })
  }
}

fn print_visits(label: Str, visits: Visits) {
  for (kind, tally) in [("finished", visits.finished), ("in progress", visits.in_progress)] {
    if tally.stays > 0 {
      Console.print("  {label}: {tally.stays} {kind}, {tally.hours()} h")
    }
  }
}
