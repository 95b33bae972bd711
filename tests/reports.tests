// Reports earn a listener layers, one at a time, until they have what their link carries.

import relay { Report }
import ./call { Call, on_detail, on_links }
import ./link { Link }

test "each phone settles on what its own link carries, and tries for more less and less often" {
  var call = on_links([150, 110, 60])
  call.stream_seconds()
  call.run([0; 23])
  expect call.phones.map(phone => phone.tops) == [
    "ssppdddddddddddddddddddd",
    "ssppddpppppppppddppppppp",
    "ssppsssssssssppsssssssss",
  ]
}

test "a link that collapses goes straight to sound, and climbs back when it recovers" {
  var call = on_detail(on_links([150]))
  call.phones[0].room = 55
  expect call.run([0; 3]) == "dds"
  call.phones[0].room = 150
  expect call.run([0; 12]) == "ssppppppppdd"
}

test "a report from a stranger, or about the future, is refused" {
  var call = on_links([150])
  call.stream_seconds()
  call.report()
  report = call.phones[0].latest
  expect call.relay.report(1, report) fails :not_joined
  future = Report { ..report, highest: report.highest +% 1 }
  expect call.relay.report(0, future) fails :impossible_report
  expect call.stream_seconds() + call.run([0; 4]) == "sppdd"
}

test "a first sample counts every packet since joining, up to and including the one reported" {
  (count, step) = each((20, 1), (19, 0))
  var link = Link()
  link.relay.join(0)
  link.stream(count)
  expect link.hand_in(link.report) == 0
  link.stream(50)
  expect link.hand_in(link.report) == step
}

test "a repeated or overtaken report is ignored" {
  var link = Link()
  link.relay.join(0)
  link.stream(50)
  overtaken = Report { ..link.report, received: 10 }
  link.stream(50)
  first = link.report

  // It takes two clean reports in a row to climb. These neither add to the run nor end it.
  expect [first, first, overtaken].map(report => link.hand_in(report)) == [0, 0, 0]
  link.stream(50)
  expect link.hand_in(link.report) == 1
}

test "clean reports earn only one layer until the phone has been sent it" {
  var link = Link()
  link.relay.join(0)
  link.has_safe_points = false
  for _ in 0..10 {
    link.stream(50)
    expect link.hand_in(link.report) == 0
  }

  link.has_safe_points = true
  link.stream(1)
  expect link.relay.top_layer(0) == :picture
}

test "clean reports from before a phone had the picture don't earn it detail" {
  var link = Link()
  link.relay.join(0)
  reports = List.filled_by(4, _ => {
    link.stream(50)
    link.report
  })

  expect reports.map(report => link.hand_in(report)) == [0, 1, 0, 0]
}

test "the first packet after a climb is enough for a report to count" {
  var link = Link()
  link.relay.join(0)
  for step in [0, 1] {
    link.stream(50)
    lagging = link.report
    link.stream(30)
    expect link.hand_in(lagging) == step
  }

  expect link.hand_in(link.report) == 0
  link.stream(50)
  expect link.hand_in(link.report) == 1
}

test "loss from before a climb takes the new layer away" {
  var link = Link()
  link.relay.join(0)
  reports = [0, 0, 20].map(lost => {
    link.stream(lost, is_link_up: false)
    link.stream(50)
    link.report
  })

  expect reports.map(report => link.hand_in(report)) == [0, 1, -1]
}

test "a clean report from before a climb doesn't end a run of lossy ones" {
  (lag, climb, tops) = each((100, "ssssppppd", "dddddp"), (0, "ssppd", "dddddd"))
  var call = Call()
  first = call.stream_seconds(1 + lag / 50)
  expect first + call.run(List.filled(climb.size - first.size, lag)) == climb

  var after = Text()
  for lost in [u32(5), 0, 5, 5, 5, 5] {
    call.lose(lost, lag)
    after.add(call.run([lag]))
  }

  expect after == tops
}

test "clean reports shorten no wait while a climb is waiting for its safe point" {
  var call = Call()
  expect call.stream_seconds() + call.run([0, 0]) == "ssp"
  expect call.run_losing([50]) + call.run([0; 8]) == "s".repeat(8) + "p"

  call.has_safe_points = false
  expect call.run([0; 10]) == "p".repeat(10)
  call.has_safe_points = true
  expect call.run_losing([50]) + call.run([0; 24]) == "s".repeat(24) + "p"
}
