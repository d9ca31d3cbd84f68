// The simulated network, which delays, loses and repeats messages, and has outages.
import random
import ./offices { Office, latency, node_name }
import ./quorum { NodeId }

pub type Percent = Int where 0 <= it <= 100

// A region that's cut off still works inside. A node that's cut off can't even reach its staff.
pub type Place = region(Office) | node(NodeId)

pub Place is Shown {
  fn text(self) -> Text {
    match self {
      :region(office) => office.name
      :node(id) => node_name(id)
    }
  }
}

pub Place is FromText {
  misfit = "must be asia, europe or americas, or a node such as europe-2"

  fn read(text: Str) -> Place? {
    (name, suffix) = text.cut('-')
    office = try Office.from_name(name)
    digits = suffix else return :region(office)
    number = try digits.parse_digits(10)
    if number < 1 { return none }
    :node(NodeId { region: office.region(), index: try Size.of(number - 1) })
  }
}

fn Place.has(self, node: NodeId) -> Bool {
  match self {
    :region(office) => node.region == office.region()
    :node(id) => node == id
  }
}

pub data Outage { place: Place, from: Duration, until: Duration }

fn Outage.is_on(self, now: Duration) -> Bool { @from <= now < @until }

pub data Network { loss: Percent = 0, duplicates: Percent = 0, outages: List<Outage> = [] }

pub fn Network.serves_staff(self, node: NodeId, now: Duration) -> Bool {
  claim result == every outage in @outages {
    outage.place != :node(node) or now < outage.from or now >= outage.until
  }

  not @outages.any(outage => outage.is_on(now) and outage.place == :node(node))
}

fn Network.is_cut(self, from: NodeId, to: NodeId, now: Duration) -> Bool {
  @outages.any(outage => outage.is_on(now) and outage.place.has(from) != outage.place.has(to))
}

// Whether a message that's sent now has any chance.
pub fn Network.can_reach(self, from: NodeId, to: NodeId, now: Duration) -> Bool {
  from == to or (@loss < 100 and not @is_cut(from, to, now))
}

// Until then, no node can reach one that it can't reach now.
pub fn Network.next_outage_end(self, now: Duration) -> Duration? {
  @outages.map(outage => outage.until).filter(until => until > now).min()
}

// As over TCP, messages from one node to another arrive in order. Only a duplicate comes late.
pub type Links { network: Network, rng: random.Rng, last_arrivals: Map<(NodeId, NodeId), Duration> }

pub fn Links.new(network: Network, take rng: random.Rng) -> Links {
  Links { network, rng, last_arrivals: Map() }
}

// The times at which the copies of a message arrive, if any do.
pub fn Links.send(edit self, from: NodeId, to: NodeId, now: Duration) -> List<Duration> {
  if from == to { return [now] }
  if @network.is_cut(from, to, now) or @rng.below(100) < @network.loss { return [] }

  least = latency(Office.of_region(from.region), Office.of_region(to.region))
  jitter = @rng.between(0, (least / 10 + 500us).micros()) * 1us
  arrival = max(now + least + jitter, @last_arrivals.get((from, to)) else now)
  @last_arrivals[(from, to)] = arrival

  var times: List<Duration> = [arrival]
  if @rng.below(100) < @network.duplicates { times.push(arrival + @rng.between(1, 2000) * 1ms) }
  times.filter(time => not @network.is_cut(from, to, time))
}
