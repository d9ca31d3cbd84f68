import ./samples { node }

fn count_arrivals(network: Network, from: NodeId, to: NodeId, now: Duration) -> Int {
  var links = Links(network, random.new(1))
  links.send(from, to, now).size
}

test "a message takes its route's latency, and a little more" (seed: Int) {
  var links = Links(Network {}, random.new(seed))
  expect links.send(node(0, 0), node(2, 1), 1h) is [far] and 100ms <= far - 1h <= 111ms
  expect links.send(node(1, 0), node(1, 1), 1h) is [near] and 1ms <= near - 1h <= 2ms
}

test "a link keeps its messages in order" (seed: Int) {
  var links = Links(Network {}, random.new(seed))
  var times = List<Duration>()
  for turn in 0..10 { times.append(links.send(node(0, 0), node(1, 0), turn * 1ms)) }
  expect times.is_sorted()
}

test "messages are lost and repeated, but not a node's own" {
  expect count_arrivals(Network { loss: 100 }, node(0, 0), node(0, 1), 0s) == 0
  expect count_arrivals(Network { duplicates: 100 }, node(0, 0), node(0, 1), 0s) == 2
  expect count_arrivals(Network { loss: 100 }, node(0, 0), node(0, 0), 0s) == 1
}

test "a route takes as long each way" {
  (a, b, least) = each(
    (Office.asia, Office.europe, 80ms),
    (Office.asia, Office.americas, 100ms),
    (Office.europe, Office.americas, 45ms),
  )
  expect latency(a, b) == least and latency(b, a) == least
}

test "the given shares of messages are lost and repeated, and a repeat comes late" {
  var links = Links(Network { loss: 20, duplicates: 40 }, random.new(1))
  var lost = 0, repeated = 0
  for turn in 0..2000 {
    times = links.send(node(0, 0), node(1, 0), turn * 1s)
    if times.is_empty() { lost += 1 }
    if times is [first, second] {
      repeated += 1
      expect first < second <= first + 2s
    }
  }

  // These are about three standard deviations around 400, and around 40% of the other 1,600.
  expect 345 <= lost <= 455 and 575 <= repeated <= 705
}

test "a region that's cut off works inside, and loses what's on its way in or out" {
  network = Network { outages: [Outage { place: :region(:europe), from: 1h, until: 2h }] }
  (inside, outside) = (node(1, 0), node(0, 0))
  expect count_arrivals(network, inside, node(1, 2), 1h) == 1 and network.serves_staff(inside, 1h)
  expect count_arrivals(network, outside, node(2, 0), 1h) == 1
  expect count_arrivals(network, inside, outside, 2h - 1ms) == 0
  expect count_arrivals(network, outside, inside, 1h - 1ms) == 0
  expect count_arrivals(network, outside, inside, 2h) == 1
}

test "a node that's cut off reaches nobody" {
  network = Network { outages: [Outage { place: :node(node(1, 1)), from: 1h, until: 2h }] }
  expect count_arrivals(network, node(1, 1), node(1, 0), 1h) == 0
  expect not network.serves_staff(node(1, 1), 1h) and network.serves_staff(node(1, 0), 1h)
}

test "places are read by name, and nodes count from 1" {
  expect Place.read("europe") == :region(:europe) and Place.read("americas-2") == :node(node(2, 1))
  expect "{Place.region(:europe)} {Place.node(node(2, 1))}" == "europe americas-2"
  expect Place.read(each("", "mars", "asia-", "asia-0", "asia--1", "asia-99999999999999999999"))
    is none
}
