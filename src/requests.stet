// The edits and quotes that staff want of one deal.
import ./edits { Edit }
import ./quorum { NodeId }
import ./terms { Quote }

pub type Errand = save(Edit) | ask(Quote)

pub fn Errand.id(self) -> Int {
  match self {
    :save(entry) => entry.id
    :ask(quote) => quote.id
  }
}

pub fn Errand.region(self) -> Size {
  match self {
    :save(entry) => entry.region
    :ask(quote) => quote.region
  }
}

pub data Request { errand: Errand, made_at: Duration }

// A deal's first leader, and its edits and quotes. The id of each is its index in `requests`.
pub data Work { founder: NodeId, requests: List<Request> }
