// Sets up an hour's run of one deal on nine nodes, and reads its outcome.
import random
import ../margin { Grounds, Policy }
import ../network { Network, Outage, Place }
import ../offices { Office }
import ../quorum { NodeId }
import ../requests { Request, Work }
import ../samples { committed_edits, edit_from, ids, node, replayed, three_by_three }
import ../simulation { Outcome, Setup, run }

const usual_policy = Policy { window: 6, margin: 3 }

pub fn setup_with(outages: [Outage]) -> Setup {
  Setup { layout: three_by_three, policy: usual_policy, network: Network { outages }, ends_at: 1h }
}

pub fn cut_off(place: Place, from: Duration, until: Duration) -> Outage {
  Outage { place, from, until }
}

pub fn every_node_cut_off(region: Size, from: Duration, until: Duration) -> List<Outage> {
  List.filled_by(3, index => cut_off(:node(node(region, index)), from, until))
}

// Each burst is an office's edits, all made at one time. The first leader is asia-1.
pub fn work_of(bursts: [(Office, Duration, Int)]) -> Work {
  var requests = List<Request>()
  for (office, made_at, count) in bursts {
    for _ in 0..count {
      previous = requests.find_last_where(request => request.errand.region() == office.region())
      entry = edit_from(office.region(), requests.size, previous)
      requests.push(Request { errand: :save(entry), made_at })
    }
  }

  Work { founder: node(0, 0), requests }
}

pub fn play(bursts: [(Office, Duration, Int)], outages: [Outage] = []) -> Outcome {
  run(setup_with(outages), work_of(bursts), random.new(1))
}

pub fn replay(lines: [Text], outages: [Outage] = []) -> Outcome {
  run(setup_with(outages), replayed(lines), random.new(1))
}

pub fn waited(outcome: Outcome, id: Int, low: Duration, high: Duration) -> Bool {
  outcome.waits[id] is :answered(wait) and low <= wait <= high
}

pub fn committed_ids(outcome: Outcome) -> List<Int> { ids(committed_edits(outcome)) }

pub fn attempts(outcome: Outcome) -> List<(Size, Grounds)> {
  outcome.timeline.filter_map(record => {
    if record.happening is :tried(grounds) { (record.node.region, grounds) } else { none }
  })
}

pub fn winners(outcome: Outcome) -> List<NodeId> {
  outcome.timeline.filter(record => record.happening is :won(_, _)).map(record => record.node)
}
