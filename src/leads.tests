// Returns the leads from a step on, as their receivers' names and their steps.
fn leads_at(step: Int, lines: Str) -> List<Text> {
  receivers = "receiver near 10 0 3\nreceiver mid 40 0 3\nreceiver far 150 0 3\n"
  known = survey.parse("steps 200\nspeed 2\nstart 0 0\n{receivers}{lines}\nmap\n{".".repeat(200)}")
  Leads(known).at(step).map(lead => "{known.receivers[lead.trip.to].name} {lead.step}")
}

fn burst(name: Str, first: Int, last: Int) -> Text {
  List.filled_by(last - first + 1, at => "heard {first + at} {name}\n").join("")
}

test "a detection that can't be reached in time, or that's of a mute tag, is no lead" {
  lines = "noise 0.001\n{burst("far", 40, 60)}mute 70 70\nheard 70 near\nheard 80 near"
  expect leads_at(each(0, 50, 79), lines) == ["near 80"]
  expect leads_at(each(80, 200), lines).is_empty()
}

test "later detections decide which lead comes first" {
  lines = "noise 0.001\nheard 50 near\nheard 50 mid\n"
  expect leads_at(10, lines) == ["near 50", "mid 50"]
  expect leads_at(10, lines + burst("mid", 51, 55)) == ["mid 50", "near 50"]
}

test "a run of detections at one receiver doesn't crowd out the others" {
  lines = "noise 0.001\n{burst("near", 20, 60)}heard 55 mid"
  expect leads_at(10, lines) == ["near 20", "mid 55"]
}

test "a detection that can't be false comes before any run of those that can" {
  lines = "noise 1e-9\nnoise 0 far\n{burst("near", 50, 99)}heard 100 far"
  expect leads_at(60, lines)[0] == "far 100"
}

test "a lead's trip is from the last detection that its chain takes as true" {
  receivers = "receiver a 10 0 3\nreceiver b 90 0 3\nreceiver c 30 0 3\nnoise 0.0001\n"
  heard = "heard 20 a\nheard 50 b\nheard 90 c\n"
  known = survey.parse("steps 99\nspeed 2\nstart 0 0\n{receivers}{heard}map\n{".".repeat(99)}")
  leads = Leads(known)
  expect leads.at(each(20, 49, 50, 89))[0].trip == Trip { from: 0, to: 2, wait: 70 }
  expect leads.trips().get(Trip { from: 0, to: 2, wait: 70 }) == true
  expect not leads.trips().any((trip, is_likely) => trip.to == 1 and is_likely)
}
