// The exporter's three offices. Each has a region of nodes, numbered by its row here.
import ./quorum { NodeId }

// Working hours are in UTC, and each shift overlaps the one before.
pub table Office | opens: Duration | closes: Duration {
  asia           | 0h              | 9h
  europe         | 8h              | 17h
  americas       | 15h             | 24h
}

pub fn Office.of_region(region: Size) -> Office { Office.all[region] }

pub fn Office.region(self) -> Size { Int(self) }

// The least time that a message takes.
pub table latency(from: Office, to: Office) -> Duration {
  :asia     | :europe   => 80ms
  :europe   | :asia     => 80ms
  :asia     | :americas => 100ms
  :americas | :asia     => 100ms
  :europe   | :americas => 45ms
  :americas | :europe   => 45ms
  _         | _         => 1ms
}

// People count nodes from 1.
pub fn node_name(node: NodeId) -> Text { "{Office.of_region(node.region).name}-{node.index + 1}" }
